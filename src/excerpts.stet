// How the list and the sheet show a piece of a text, and number its line.
import printf
import ./words { Span }

// Names and text come from files, so they mustn't start a line or move the cursor.
pub fn printable(line: Str) -> Text {
  printf.replace_control_chars(line.replace("\r", "\\r").replace("\n", "\\n").replace("\t", " "))
}

const context_bytes = 24

// Returns the start of the identifier or path that a match is in, and its end.
pub fn context(text: [u8], span: Span, is_context: fn(u8) -> Bool) -> (Text, Text) {
  before = text[..span.start].last_items(context_bytes)
  after = text[span.end..].first_items(context_bytes)
  start = (before.find_last_where(byte => not is_context(byte)) else -1) + 1
  end = after.find_where(byte => not is_context(byte)) else after.size
  (before[start..].utf8_lossy(), after[..end].utf8_lossy())
}

const shown_end_bytes = 80

// A name's words may be parted by a whole drawing, which thousands of other matches span too.
pub fn excerpt(matched: [u8]) -> Text {
  if matched.size <= 2 * shown_end_bytes { return matched.utf8_lossy() }
  start = matched.first_items(shown_end_bytes).trim_partial_char().utf8_lossy()
  end = matched.last_items(2 * shown_end_bytes).utf8_lossy()
  "{start}…{end.last_bytes(shown_end_bytes)}"
}

// Returns as much of a text as an excerpt that takes it in could show.
pub fn both_ends(part: [u8]) -> List<u8> {
  kept = 2 * shown_end_bytes
  if part.size <= 2 * kept { part } else { part.first_items(kept) + part.last_items(kept) }
}

// Only claims call this, since it reads the text from its start.
pub fn line_number(text: [u8], at: Size) -> Text { "{1 + text[..at].count(byte => byte == '\n')}" }

// Numbers the lines of places that come in order, without reading the text again for each.
pub type LineCounter { pub readonly text: [u8], at: Size = 0, line: Int = 1 }
  claim @at <= @text.size and @line == 1 + @text[..@at].count(byte => byte == '\n')

pub fn LineCounter.new(text: [u8]) -> LineCounter { LineCounter { text } }

pub fn LineCounter.number_at(edit self, at: Size) -> Text {
  require @at <= at <= @text.size
  claim @text == old @text and result == line_number(@text, at)

  @line += @text[@at..at].count(byte => byte == '\n')
  @at = at
  "{@line}"
}
