// Writes the new name in the style of the old name's spelling.
import unicode
import ./names { Name, Piece, Word }

type Case = lower | upper | capitalized

fn has_lower(text: Str) -> Bool { text.char_list().any(unicode.is_lower) }

// Returns none for a piece with no case, such as a number.
fn case_of(piece: Piece, previous: Case?, is_all_capitals: Bool) -> Case? {
  first =
    try piece.text.char_list().first_where(char => unicode.is_upper(char) or unicode.is_lower(char))
  if is_all_capitals { return :upper }
  if unicode.is_lower(first) { return :lower }
  if has_lower(piece.text) { return :capitalized }

  // The capitals of an acronym or a lone letter belong to that word, and say little of the style.
  if not piece.is_acronym and piece.text.char_count() > 1 { return :upper }
  if previous == :lower and not piece.separator.is_empty() { :lower } else { :capitalized }
}

spec fn has_small_letter(piece: Piece) -> Bool {
  any char in piece.text.char_list() { unicode.is_lower(char) }
}

spec fn has_capital(piece: Piece) -> Bool {
  any char in piece.text.char_list() { unicode.is_upper(char) }
}

// A reader would say that a piece has this case, from the piece alone or from the whole spelling.
spec fn plainly_has(pieces: [Piece], piece: Piece, case: Case) -> Bool {
  chars = piece.text.char_list()
  match case {
    :lower => (has_small_letter(piece) and not has_capital(piece))
      or (pieces.any(has_small_letter) and not pieces.any(has_capital))
    :upper => (has_capital(piece)
        and not has_small_letter(piece)
        and chars.size > 1
        and not piece.is_acronym)
      or (pieces.any(has_capital) and not pieces.any(has_small_letter))
    :capitalized =>
      has_small_letter(piece) and unicode.is_upper(chars[0]) and not unicode.is_lower(chars[0])
  }
}

// A piece with no case takes that of the piece before it, or else of the first that has one.
fn cases_of(pieces: [Piece]) -> List<Case> {
  claim result.size == pieces.size
  claim every i, piece in pieces {
    every case: Case {
      if plainly_has(pieces, piece, case) { result[i] == case }
    }
  }

  is_all_capitals = not pieces.any(piece => has_lower(piece.text))
  first = pieces.filter_map(piece => case_of(piece, none, is_all_capitals)).first()
  var cases = List<Case>()
  for done, piece in pieces {
    invariant cases.size == done
    invariant every i in 0..done {
      every case: Case {
        if plainly_has(pieces, pieces[i], case) { cases[i] == case }
      }
    }

    previous = cases.last()
    cases.push(case_of(piece, previous, is_all_capitals) else previous else first else :capitalized)
  }

  cases
}

fn written(name: Name, word: Word, case: Case) -> Text {
  claim if case is :lower { result == unicode.lower(word.typed) }
  claim if case is :upper { result == unicode.upper(word.typed) }

  // For a word in ASCII, each letter is the one that the maker typed, in the case that's wanted.
  claim if word.typed.is_ascii() and not (case is :capitalized and name.is_acronym(word)) {
    result.size == word.typed.size and every i, byte in word.typed.bytes {
      result[i]
        == if case is :upper or (case is :capitalized and i == 0) {
          byte.upper_ascii()
        } else {
          byte.lower_ascii()
        }
    }
  }

  match case {
    :lower => unicode.lower(word.typed)
    :upper => unicode.upper(word.typed)
    :capitalized if name.is_acronym(word) => word.typed
    :capitalized => {
      [first, ..] = word.typed.char_list() else panic("a word isn't empty")
      "{unicode.title_char(first)}{unicode.lower(word.typed[first.utf8_size()..])}"
    }
  }
}

// A word of the new name, and the separator before it.
data NewWord { separator: Str, text: Text }

// With as many words as there are pieces, each word follows its own piece. Otherwise the first word
// follows the first piece, and the rest follow the last piece and the first separator.
fn new_words(pieces: [Piece], new_name: Name) -> List<NewWord> {
  require pieces.size > 0
  spec count = new_name.words.size
  claim result.size == count and result[0].separator == ""
  claim every i, word in new_name.words {
    every case: Case {
      if plainly_has(
        pieces,
        pieces[if i == 0 or pieces.size == count { i } else { pieces.size - 1 }],
        case,
      ) {
        result[i].text == written(new_name, word, case)
      }
    }
  }

  claim if pieces.size == count {
    every i in 1..count { result[i].separator == pieces[i].separator }
  }

  // No separator is made up, and words that were apart aren't run together.
  claim every word in result {
    word.separator == "" or pieces.any(piece => piece.separator == word.separator)
  }

  claim if pieces.size > 1 and pieces[1..].all(piece => piece.separator != "") {
    every word in result[1..] { word.separator != "" }
  }

  cases = cases_of(pieces)
  is_paired = pieces.size == new_name.words.size
  usual_separator = pieces.first_where(piece => not piece.separator.is_empty())?.separator else ""
  var styled = List<NewWord>()
  for index, word in new_name.words {
    separator = if index == 0 {
      ""
    } else if is_paired {
      pieces[index].separator[..]
    } else {
      usual_separator
    }

    case = cases[if index == 0 or is_paired { index } else { cases.size - 1 }]
    styled.push(NewWord { separator, text: written(new_name, word, case) })
  }

  styled
}

pub fn respell(pieces: [Piece], new_name: Name) -> Text {
  require pieces.size > 0
  claim result
    == new_words(pieces, new_name).flat_map(word => word.separator.bytes + word.text.bytes)

  var text = ""
  for word in new_words(pieces, new_name) {
    text.add(word.separator)
    text.add(word.text)
  }

  text
}

// Returns each word of the new name in the style of its own piece, with no separators.
pub fn word_for_word(pieces: [Piece], new_name: Name) -> List<Text> {
  require pieces.size == new_name.words.size

  new_words(pieces, new_name).map(word => word.text)
}
