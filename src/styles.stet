// Writes the new name in the style of the old name's spelling.
import unicode
import ./names { Name, Piece, Word }

type Case = lower | upper | capitalized

fn has_lower(text: Str) -> Bool { text.char_list().any(unicode.is_lower) }

// Returns none for a piece with no case, such as a number.
fn case_of(piece: Piece, previous: Case?, is_all_capitals: Bool) -> Case? {
  first =
    try piece.text.char_list().first_where(char => unicode.is_upper(char) or unicode.is_lower(char))
  if is_all_capitals { return :upper }
  if unicode.is_lower(first) { return :lower }
  if has_lower(piece.text) { return :capitalized }

  // The capitals of an acronym or a lone letter belong to that word, and say little of the style.
  if not piece.is_acronym and piece.text.char_count() > 1 { return :upper }
  if previous == :lower and not piece.separator.is_empty() { :lower } else { :capitalized }
}

// A piece with no case takes that of the piece before it, or else of the first that has one.
fn cases_of(pieces: [Piece]) -> List<Case> {
  claim result.size == pieces.size

  is_all_capitals = not pieces.any(piece => has_lower(piece.text))
  first = pieces.filter_map(piece => case_of(piece, none, is_all_capitals)).first()
  var cases = List<Case>()
  for piece in pieces {
    previous = cases.last()
    cases.push(case_of(piece, previous, is_all_capitals) else previous else first else :capitalized)
  }

  cases
}

fn written(name: Name, word: Word, case: Case) -> Text {
  match case {
    :lower => unicode.lower(word.typed)
    :upper => unicode.upper(word.typed)
    :capitalized if name.is_acronym(word) => word.typed
    :capitalized => {
      [first, ..] = word.typed.char_list() else panic("a word isn't empty")
      "{unicode.title_char(first)}{unicode.lower(word.typed[first.utf8_size()..])}"
    }
  }
}

// With as many words as there are pieces, each word follows its own piece. Otherwise the first word
// follows the first piece, and the rest follow the last piece and the first separator.
pub fn respell(pieces: [Piece], new_name: Name) -> Text {
  require pieces.size > 0

  cases = cases_of(pieces)
  is_paired = pieces.size == new_name.words.size
  usual_separator = pieces.first_where(piece => not piece.separator.is_empty())?.separator else ""
  var text = written(new_name, new_name.words[0], cases[0])
  for index in 1..new_name.words.size {
    text.add(if is_paired { pieces[index].separator } else { usual_separator })
    text.add(
      written(
        new_name,
        new_name.words[index],
        cases[if is_paired { index } else { cases.size - 1 }],
      )
    )
  }

  text
}
