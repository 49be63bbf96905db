// Tells text from binary data.
import io
import ./encodings
import ./renamer { Renamer }

// Text has no control characters but bell, backspace, white space, DOS's end mark and escape.
fn is_binary_byte(byte: u8) -> Bool { byte is 0..=6 | 14..=25 | 28..=31 | 127 }

const white_space = ascii_set(" \t\n\u{b}\u{c}\r")

// A PDF may look like text, but it has a table of offsets that a longer name would spoil.
fn is_pdf(start: [u8]) -> Bool { start.starts_with("%PDF-") }

// Returns the whole of a text file. For a binary file, it stops reading and returns none.
pub fn read_if_text(file: io.File) -> List<u8>? {
  claim if succeeds and result is some(text) {
    every byte in text { byte is 7..=13 | 26 | 27 | ' '..='~' | 128..=255 }
  }

  claim if succeeds and result is some(text) {
    every at in 0..text.size {
      if text[at..].starts_with("%PDF-") {
        any byte in text[..at] { byte is not 9..=13 | ' ' }
      }
    }
  }

  var text = List<u8>(), at: Size = 0, blank_end: Size = 0
  while file.next_at(edit at) is some(chunk) {
    if chunk.any(is_binary_byte) { return none }
    text.extend(chunk)
    blank_end = text.skip(blank_end, white_space)
    if is_pdf(text[blank_end..]) { return none }
  }

  text
}

// Looks for the old name in a binary file as its chunks go by, so that the maker can be told.
pub type Search {
  pub readonly has_found: Bool = false,
  recent: List<u8> = [],
  recent_without_zeros: List<u8> = [],
}

pub fn Search.new() -> Search { Search {} }

pub fn Search.add(edit self, renamer: Renamer, chunk: [u8]) {
  if @has_found { return }
  @recent.extend(chunk)

  // Without its zeros, an ASCII name in UTF-16 looks like any other.
  @recent_without_zeros.append(chunk.filter(byte => byte != 0))
  @has_found =
    renamer.appears_in(@recent_without_zeros) or encodings.has_name(renamer.old_name(), @recent)

  longest = renamer.old_name().longest_spelling()
  @recent = copy @recent.last_items(2 * longest)
  @recent_without_zeros = copy @recent_without_zeros.last_items(longest)
}
