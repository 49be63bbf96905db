// Recognizes base64 inside a text, such as a picture in a panel's SVG. Its mixed capitals look like
// word boundaries, and a short name turns up in it by chance.
import ./words { Span }

// Six given letters come about once in a gigabyte, and far less often as a whole word.
const longest_chance_match = 5

// Encoders wrap their lines at 60, 64 or 76 characters.
const shortest_line = 60

fn is_base64(byte: u8) -> Bool { byte.is_letter() or byte.is_digit() or byte is '+' | '/' }

// Looks no further than it has to, so that a long run with many matches isn't read again for each.
fn run_around(text: [u8], at: Size) -> Span {
  before = text[..at].last_items(shortest_line)
  after = text[at..].first_items(shortest_line)
  start = at - before.size + (before.find_last_where(byte => not is_base64(byte)) else -1) + 1
  Span { start, end: at + (after.find_where(byte => not is_base64(byte)) else after.size) }
}

fn is_full_line(run: [u8]) -> Bool {
  run.size >= shortest_line
    and run.any(byte => byte is 'a'..='z')
    and run.any(byte => byte is 'A'..='Z')
}

pub fn is_chance_match(text: [u8], span: Span) -> Bool {
  if span.end - span.start > longest_chance_match { return false }
  run = run_around(text, span.start)
  if run.end < span.end { return false }
  if is_full_line(run.of(text)) { return true }

  // The last line may be short. An XML attribute writes its line breaks as &#10;.
  above = text[..run.start].trim_end()
  line_end = (above.strip_suffix("&#10;") else above).size
  line_end < run.start and is_full_line(run_around(text, line_end).of(text))
}
