// What it means for a name to be in a text. Only claims use this, to say that the search misses
// nothing, so it's written from the rules and mustn't be merged with the code that searches.
import ./names { Word }
import ./words

// Where the letters from `index` on end, if they're at `at` in either case, with nothing between.
pub spec fn letters_end(text: [u8], at: Int, letters: [Char], index: Int) -> Int? {
  decreases letters.size - index
  claim if result is some(end) { at <= end }

  letter = letters.get(index) else return at
  if not 0 <= at < text.size <= 1 << 48 { return none }
  (char, size) = try text.decode_char(at)
  if names.fold(char) != letter or words.kind_of(char) is :gap { return none }
  letters_end(text, at + size, letters, index + 1)
}

// Where the usual separator at `at` ends, or `at` if there's none.
pub spec fn usual_gap_end(text: [u8], at: Int) -> Int {
  (first, second, third) = (text.get(at), text.get(at + 1), text.get(at + 2))
  if first == '%' and second == '2' and third == '0' { return at + 3 }
  if first == '\\' and (second == ' ' or second == '_') { return at + 2 }
  if first == '_' and second == '_' { return at + 2 }
  if first == ' ' or first == '-' or first == '_' { at + 1 } else { at }
}

// Where the words from `index` on end, if they follow `at` with only usual separators between.
// That may be in the middle of a longer word.
pub spec fn spelling_end(text: [u8], at: Int, name: [Word], index: Int) -> Int? {
  decreases name.size - index

  word = name.get(index) else return at
  start = if index == 0 { at } else { usual_gap_end(text, at) }
  spelling_end(text, try letters_end(text, start, word.letters, 0), name, index + 1)
}
