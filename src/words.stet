// Where words begin and end. Text is taken as bytes, since a file needn't be valid UTF-8.
import unicode

pub type Kind =
  | lower
  | upper
  | digit
  | caseless  // a letter of a script with no capitals
  | attached  // an accent, or a byte that isn't UTF-8 and so may be an older encoding's letter
  | gap       // anything else, and the two ends of the text

pub fn kind_of(char: Char) -> Kind {
  claim never panics
  claim terminates

  if char is 'a'..='z' { return :lower }
  if char is 'A'..='Z' { return :upper }
  if char is '0'..='9' { return :digit }
  if Int(char) < 128 { return :gap }
  if unicode.category(char).label.starts_with("M") { return :attached }
  if unicode.is_digit(char) { return :digit }
  if not unicode.is_letter(char) { return :gap }
  if unicode.is_upper(char) { :upper } else if unicode.is_lower(char) { :lower } else { :caseless }
}

// Returns the kind of the character that starts at `at`.
pub fn kind_at(text: [u8], at: Int) -> Kind {
  if not 0 <= at < text.size { return :gap }
  (char, _) = text.decode_char(at) else return :attached
  kind_of(char)
}

// Returns the kind of the character that ends at `at`. %20 is a space.
pub fn kind_before(text: [u8], at: Size) -> Kind {
  if at == 0 or text[..at].ends_with("%20") { return :gap }
  for size in 1..=4 {
    if text.decode_char(at - size) is some((char, found)) and found == size { return kind_of(char) }
  }

  :attached
}

// Returns where the character at `at` ends. A byte that isn't UTF-8 counts as one character.
pub fn char_end(text: [u8], at: Size) -> Size {
  require at < text.size
  claim at < result <= text.size

  (_, size) = text.decode_char(at) else return at + 1
  at + size
}

// A digit continues a word, since Plaits2 is likely to be another module than Plaits.
table divides(before: Kind, after: Kind, is_capitalized_word: Bool) -> Bool {
  :gap                   | _         | _    => true
  _                      | :gap      | _    => true
  _                      | :attached | _    => false
  :caseless or :attached | :caseless | _    => false
  :caseless              | _         | _    => true
  _                      | :caseless | _    => true
  :lower                 | :upper    | _    => true  // wave|Folder
  _                      | :upper    | true => true  // VCO|Bank
  _                      | _         | _    => false
}

// Returns true if small letters follow the character at `at`. The plural in LFOs doesn't count.
fn has_lower_tail(text: [u8], at: Size) -> Bool {
  if at >= text.size { return false }
  next = char_end(text, at)
  kind_at(text, next) is :lower and (text[next] != 's' or kind_at(text, next + 1) is :lower)
}

// Returns true unless `at` is in the middle of a word.
pub fn is_boundary(text: [u8], at: Size) -> Bool {
  require at <= text.size
  claim never panics
  claim terminates

  is_after_hex_prefix = text[..at].ends_with("0x") or text[..at].ends_with("\\x")
  if is_after_hex_prefix and text.get(at) is some('A'..='F') { return false }
  divides(kind_before(text, at), kind_at(text, at), has_lower_tail(text, at))
}

// The bytes of a text from `start` up to `end`.
pub data Span { start: Size, end: Size } where start <= end

pub fn Span.of(self, text: [u8]) -> [u8] { text[@start..@end] }

// Returns true if neither end of the span is in the middle of a word.
pub fn Span.is_whole(self, text: [u8]) -> Bool {
  is_boundary(text, @start) and is_boundary(text, @end)
}

pub fn split(text: [u8]) -> List<Span> {
  var spans = List<Span>(), start: Size = 0, at: Size = 0
  while at < text.size {
    at = char_end(text, at)
    if is_boundary(text, at) {
      if kind_before(text, at) is not :gap { spans.push(Span { start, end: at }) }
      start = at
    }
  }

  spans
}
