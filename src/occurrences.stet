// What it means for a name to be in a text. Only claims use this, to say that the search misses
// nothing, so it's written from the rules and mustn't be merged with the code that searches.
import ./names { Word }
import ./words

// Where the letters from `index` on end, if they're at `at` in either case, with nothing between.
pub spec fn letters_end(text: [u8], at: Int, letters: [Char], index: Int) -> Int? {
  decreases letters.size - index
  claim if result is some(end) { at <= end }

  letter = letters.get(index) else return at
  if not 0 <= at < text.size <= 1 << 48 { return none }
  (char, size) = try text.decode_char(at)
  if names.fold(char) != letter or words.kind_of(char) is :gap { return none }
  letters_end(text, at + size, letters, index + 1)
}

// Where the usual separator at `at` ends, or `at` if there's none.
pub spec fn usual_gap_end(text: [u8], at: Int) -> Int {
  (first, second, third) = (text.get(at), text.get(at + 1), text.get(at + 2))
  if first == '%' and second == '2' and third == '0' { return at + 3 }
  if first == '\\' and (second == ' ' or second == '_') { return at + 2 }
  if first == '_' and second == '_' { return at + 2 }
  if first == ' ' or first == '-' or first == '_' { at + 1 } else { at }
}

// Where the words from `index` on end, if they follow `at` with only usual separators between.
// That may be in the middle of a longer word.
pub spec fn spelling_end(text: [u8], at: Int, name: [Word], index: Int) -> Int? {
  decreases name.size - index

  word = name.get(index) else return at
  start = if index == 0 { at } else { usual_gap_end(text, at) }
  spelling_end(text, try letters_end(text, start, word.letters, 0), name, index + 1)
}

// The name is at `at` as whole words, with only punctuation, escapes or tags between them. It may
// also begin straight after an escape.
pub spec fn is_parted_at(text: [u8], at: Int, name: [Word]) -> Bool {
  is_after_escape = text.get(at - 2) == '\\' and text.get(at - 1) is some('n' | 'r' | 't')
  (is_boundary(text, at) or is_after_escape) and words_start_at(text, at, name, 0)
}

// The word number `index` is right at `at`, and the rest follow it.
pub spec fn words_start_at(text: [u8], at: Int, name: [Word], index: Int) -> Bool {
  decreases (name.size - index, 0)

  word = name.get(index) else return false
  end = letters_end(text, at, word.letters, 0) else return false
  if index + 1 == name.size { return is_boundary(text, end) }
  kind_at(text, end) != :attached and words_follow(text, end, name, index + 1)
}

// The words from `index` on come after any punctuation, escapes and tags that are at `at`.
pub spec fn words_follow(text: [u8], at: Int, name: [Word], index: Int) -> Bool {
  decreases (name.size - index, text.size - at)

  if not (0 <= at < text.size and index < name.size) { return false }
  size = punctuation_size(text, at) else return words_start_at(text, at, name, index)
  words_follow(text, at + size, name, index)
    or (escape_end(text, at) is some(end) and words_follow(text, end, name, index))
    or (text[at] == '<'
      and tag_end(text, at) is some(after)
      and words_follow(text, after, name, index))
}

spec fn is_boundary(text: [u8], at: Int) -> Bool {
  0 <= at <= text.size <= 1 << 48 and words.is_boundary(text, at)
}

// This is none for a byte that isn't UTF-8.
spec fn kind_at(text: [u8], at: Int) -> words.Kind? {
  if not 0 <= at < text.size <= 1 << 48 { return none }
  words.kind_of((try text.decode_char(at)).0)
}

// The size of the character at `at`, if it's neither a letter nor a digit.
pub spec fn punctuation_size(text: [u8], at: Int) -> Int? {
  claim if result is some(size) { size > 0 }

  if not 0 <= at < text.size <= 1 << 48 { return none }
  (char, size) = text.decode_char(at) else return if text[at] < 0xc0 { 1 } else { none }
  if words.kind_of(char) is :gap | :attached { size } else { none }
}

// Where an escape such as \n, %20, &nbsp;, &#10; or &#xA0; ends, if one starts at `at`.
pub spec fn escape_end(text: [u8], at: Int) -> Int? {
  claim if result is some(end) { at < end }

  if not 0 <= at < text.size - 1 { return none }
  (first, second, third) = (text[at], text[at + 1], text.get(at + 2))
  if first == '\\' and second is 'n' | 'r' | 't' { return at + 2 }
  if first == '%' and second == '2' and third == '0' { return at + 3 }
  if first != '&' { return none }
  if second.is_letter() { return reference_end(text, at + 1, 36) }
  if second != '#' { return none }
  if third is some('x' | 'X') { return reference_end(text, at + 3, 16) }
  if third is some('0'..='9') { reference_end(text, at + 2, 10) } else { none }
}

// The place after the ; that ends a run of digits. In base 36, every letter is one.
pub spec fn reference_end(text: [u8], at: Int, base: Int) -> Int? {
  decreases text.size - at
  claim if result is some(end) {
    0 <= at < end <= text.size
      and text[end - 1] == ';'
      and every i in at..end - 1 { is_digit_in(base, text[i]) }
  }

  byte = try text.get(at)
  if byte == ';' {
    at + 1
  } else if is_digit_in(base, byte) {
    reference_end(text, at + 1, base)
  } else {
    none
  }
}

pub spec fn is_digit_in(base: Int, byte: u8) -> Bool {
  '0' <= byte <= '9' or 'a' <= byte < 'a' + base - 10 or 'A' <= byte < 'A' + base - 10
}

// The place after the next >.
pub spec fn tag_end(text: [u8], at: Int) -> Int? {
  decreases text.size - at
  claim if result is some(end) { 0 <= at < end <= text.size and text[end - 1] == '>' }
  claim if at >= 0 {
    every i in at..(result else text.size + 1) - 1 { text[i] != '>' }
  }

  if (try text.get(at)) == '>' { at + 1 } else { tag_end(text, at + 1) }
}
