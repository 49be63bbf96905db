// A product's name as a list of words, and the ways in which a text can spell it.
import unicode
import ./occurrences { letters_end, spelling_end, usual_gap_end }
import ./words { Span }

// `letters` has no case. `gap_before` is what the maker typed between this word and the last one.
pub data Word { typed: Text, letters: List<Char>, gap_before: Text } where letters.size > 0

pub type Name { pub readonly words: List<Word> } where words.size > 0

const long_s: Char = '\u{17f}'
const kelvin_sign: Char = '\u{212a}'

pub fn fold(char: Char) -> Char {
  claim never panics
  claim terminates

  if Int(char) < 128 { return char.lower_ascii() }
  if char == long_s { return 's' }
  if char == kelvin_sign { return 'k' }

  // Unicode folds no other character into ASCII, but a proof can't read its tables.
  folded = unicode.fold_char(char)
  if Int(folded) < 128 { char } else { folded }
}

// Reads a name in any spelling. Returns none if it has no letter or digit.
pub fn parse(typed: Str) -> Name? {
  var found = List<Word>(), last_end: Size? = none
  for span in words.split(typed) {
    word = typed[span.start..span.end]
    gap_before = typed[(last_end else span.start)..span.start]
    found.push(Word { typed: word, letters: word.char_list().map(fold), gap_before })
    last_end = span.end
  }

  if found.is_empty() { none } else { Name { words: found } }
}

// Files from a Mac often store an accent apart from its letter, so this returns the name with its
// accents joined, and with them apart if it has any.
pub fn Name.forms(self) -> List<Name> {
  typed = @words.map(word => word.gap_before + word.typed).join("")
  var texts: List<Text> = [unicode.nfc(typed)]
  texts.push_unique(unicode.nfd(typed))
  texts.filter_map(text => parse(text))
}

// No spelling in UTF-8 takes more bytes than this, in either form, unless its separators are
// unusual.
pub fn Name.longest_spelling(self) -> Size {
  @words.sum(word => unicode.nfd(word.typed).char_count() * 4 + max(word.gap_before.size, 3))
}

// Returns the letters that every spelling of this name has.
pub fn Name.key(self) -> List<Char> { @words.flat_map(word => word.letters) }

// Returns true if the maker typed this word in capitals and the rest not, as VCO is in Dual VCO.
pub fn Name.is_acronym(self, word: Word) -> Bool {
  word.typed == unicode.upper(word.typed)
    and @words.any(other => other.typed != unicode.upper(other.typed))
}

// How well the separators in a text suit the name, from best to worst.
pub type Fit =
  | exact     // wave_folder
  | likely    // wave.folder, or wave-folder for a name that was given as one word
  | doubtful  // wave/folder, or "a node" for Anode

fn worse(a: Fit, b: Fit) -> Fit {
  if Int(a) < Int(b) { b } else { a }
}

// One word of a spelling, and the separator to put before a word that takes its place.
pub data Piece { text: Text, separator: Text, is_acronym: Bool }

pub data Spelling { span: Span, fit: Fit, pieces: List<Piece> }

// Longer ones come first. The escaped ones are from URLs, shell lines and Markdown.
const separators: List<Text> = [
  "%20",
  "\\ ",
  "\\_",
  "__",
  "_",
  "-",
  " ",
  "\u{a0}",
  "\u{2010}",
  "\u{2011}",
  "\u{2013}",
]

// What may come between two words in a path, an expression or a comment that wraps.
const loose_gap = ascii_set(" \t\r\n-_./\\:+*#>")

spec fn is_letter_at(text: [u8], at: Int) -> Bool {
  0 <= at < text.size <= 1 << 48
    and text.decode_char(at) is some((char, _))
    and words.kind_of(char) is not :gap
}

pub fn separator_end(text: [u8], at: Size) -> Size {
  claim at <= result
  claim if is_letter_at(text, usual_gap_end(text, at)) { result == usual_gap_end(text, at) }

  if words.kind_at(text, at) is not :gap { return at }
  at + (separators.first_where(separator => text[at..].starts_with(separator))?.size else 0)
}

// Returns false if no form of `letter` starts with this byte.
pub fn may_start(letter: Char, byte: u8) -> Bool {
  if byte < 128 { return fold(Char(byte)) == letter }
  if letter == fold(long_s) { return byte == 0xc5 }
  if letter == fold(kelvin_sign) { return byte == 0xe2 }
  Int(letter) >= 128 and byte >= 0xc2
}

pub proof fn first_byte_may_start(text: [u8], at: Int, word: Word) {
  claim if letters_end(text, at, word.letters, 0) is not none {
    may_start(word.letters[0], text[at])
  }
}

// Returns where the character at `at` ends, if it's `letter` in either case.
pub fn letter_end(text: [u8], at: Size, letter: Char) -> Size? {
  (char, size) = try text.decode_char(at)
  if fold(char) == letter { at + size } else { none }
}

// Returns where this word ends, if it starts at `start`. It may have separators in it.
pub fn Word.end_at(self, text: [u8], start: Size) -> Size? {
  claim if result is some(end) { start < end <= text.size }
  claim if letters_end(text, start, @letters, 0) is some(end) { result == end }

  var at = start
  for index, letter in @letters {
    invariant if letters_end(text, start, @letters, 0) is some(end) {
      letters_end(text, at, @letters, index) == end
    }

    at = try letter_end(text, if index == 0 { at } else { separator_end(text, at) }, letter)
  }

  at
}

data Gap { end: Size, fit: Fit, separator: Str }

fn gap_between_words(text: [u8], at: Size, next: Word) -> Gap {
  claim if is_letter_at(text, usual_gap_end(text, at)) {
    result.end == usual_gap_end(text, at) and result.fit is :exact
  }

  plain_end = separator_end(text, at)
  typed_end = if text[at..].starts_with(next.gap_before) { at + next.gap_before.size } else { at }
  is_plain = words.kind_at(text, plain_end) is not :gap
  end = if is_plain { plain_end } else { max(text.skip(at, loose_gap), max(plain_end, typed_end)) }
  separator = text[at..end].utf8() else panic("a gap is made of whole characters")
  if end == plain_end { return Gap { end, fit: :exact, separator } }
  if separator == "." {
    return Gap { end, fit: if end == typed_end { :exact } else { :likely }, separator }
  }

  if end != typed_end { return Gap { end, fit: :doubtful, separator } }

  // The & of Sample & Hold belongs to the name, and isn't a style for the new one to follow.
  Gap { end, fit: :exact, separator: if separator.has(' ') { " " } else { "" } }
}

// A word may have been given run together, but shorter parts than this meet by chance.
const shortest_part = 3

fn gap_inside_word(text: [u8], at: Size, word: Word, index: Size) -> Gap {
  require 0 < index < word.letters.size
  claim if is_letter_at(text, at) { result.end == at and result.fit is :exact }

  end = separator_end(text, at)
  separator = text[at..end].utf8() else panic("a separator is made of whole characters")
  is_plausible = word.letters[index - 1].is_digit() != word.letters[index].is_digit()
    or shortest_part <= index <= word.letters.size - shortest_part

  Gap {
    end,
    fit: if end == at { :exact } else if is_plausible { :likely } else { :doubtful },
    separator,
  }
}

// Returns the spelling of this name that starts at `start`, whether or not it's a whole word.
pub fn Name.spelling_at(self, text: [u8], start: Size) -> Spelling? {
  require start <= text.size
  claim if result is some(spelling) {
    start == spelling.span.start < spelling.span.end <= text.size
  }

  claim if spelling_end(text, start, @words, 0) is some(end) {
    result is some(spelling) and spelling.span.end == end and spelling.fit is :exact
  }

  spec wanted = spelling_end(text, start, @words, 0)
  var pieces = List<Piece>(), fit = Fit.exact, at = start
  for word_index, word in @words {
    invariant start <= at and (word_index == 0 or start < at)
    invariant wanted is none
      or (fit is :exact and spelling_end(text, at, @words, word_index) == wanted)

    spec word_start = if word_index == 0 { at } else { usual_gap_end(text, at) }
    spec gap_start = at
    spec word_end = letters_end(text, word_start, word.letters, 0)
    var piece_start = at, separator = ""
    for index, letter in word.letters {
      invariant start <= at and (word_index + index == 0 or start < at)
      invariant index > 0 or at == gap_start
      invariant wanted is none
        or (fit is :exact
          and (index == 0 or letters_end(text, at, word.letters, index) == word_end))

      if word_index > 0 or index > 0 {
        gap = if index == 0 {
          gap_between_words(text, at, word)
        } else {
          gap_inside_word(text, at, word, index)
        }

        if letter_end(text, gap.end, letter) is none { return none }
        if index == 0 or gap.end > at {
          pieces.append(pieces_of(text[piece_start..at], separator, @is_acronym(word)))
          (piece_start, separator) = (gap.end, gap.separator)
        }

        (at, fit) = (gap.end, worse(fit, gap.fit))
      }

      at = try letter_end(text, at, letter)
    }

    pieces.append(pieces_of(text[piece_start..at], separator, @is_acronym(word)))
  }

  Spelling { span: Span { start, end: at }, fit, pieces }
}

pub fn Name.is_spelled_whole(self, text: [u8], start: Size) -> Bool {
  @spelling_at(text, start)?.span.is_whole(text) == true
}

// Capitals can divide what the maker gave as one word, as in WaveFolder for wavefolder.
fn pieces_of(run: [u8], separator: Str, is_acronym: Bool) -> List<Piece> {
  words.split(run).map(span => Piece {
    text: span.of(run).utf8_lossy(),
    separator: if span.start == 0 { separator } else { "" },
    is_acronym,
  })
}
