// Recognizes base64 and ASCII85 inside a text, such as a picture in a panel's SVG or EPS. Their
// mixed capitals look like word boundaries, and a short name turns up in them by chance.
import ./words { Span }

// Six given letters come about once in a gigabyte, and far less often as a whole word.
const longest_chance_match = 5

// Encoders wrap their lines at 60, 64 or 76 characters.
const shortest_line = 60

// A run never mixes the two, or a long path with underscores would pass for one.
type Base64 = plain | url_safe

fn Base64.has(self, byte: u8) -> Bool {
  is_sign = if self is :plain { byte is '+' | '/' } else { byte is '-' | '_' }
  byte.is_letter() or byte.is_digit() or is_sign
}

// Looks no further than it has to, so that a long run with many matches isn't read again for each.
fn Base64.run_around(self, text: [u8], at: Size) -> Span {
  before = text[..at].last_items(shortest_line)
  after = text[at..].first_items(shortest_line)
  start = at - before.size + (before.find_last_where(byte => not @has(byte)) else -1) + 1
  Span { start, end: at + (after.find_where(byte => not @has(byte)) else after.size) }
}

fn is_full_line(run: [u8]) -> Bool {
  run.size >= shortest_line
    and run.any(byte => byte is 'a'..='z')
    and run.any(byte => byte is 'A'..='Z')
}

fn Base64.surrounds(self, text: [u8], span: Span) -> Bool {
  run = @run_around(text, span.start)
  if run.end < span.end { return false }
  if is_full_line(run.of(text)) { return true }

  // The last line may be short. An XML attribute writes its line breaks as &#10;.
  above = text[..run.start].trim_end()
  line_end = (above.strip_suffix("&#10;") else above).size
  line_end < run.start and is_full_line(@run_around(text, line_end).of(text))
}

const ascii85_chars = ascii_set_where(byte => byte is '!'..='u' | 'z')
const breaks_and_indents = ascii_set("\r\n \t")

// Returns the run of ASCII85 that ends at `end`, if it's long enough.
fn ascii85_before(text: [u8], end: Size) -> Span? {
  var start = end, char_count = 0
  loop {
    line_start = text[..start].trim_end_chars(ascii85_chars).size
    char_count += start - line_start
    start = text[..line_start].trim_end_chars(breaks_and_indents).size
    if start == line_start or text[start] is not '\r' | '\n' {
      return if char_count >= shortest_line { Span { start: line_start, end } } else { none }
    }
  }
}

// Returns a text's runs of ASCII85, in order. Only its end shows what a run is, and that may be
// megabytes away, so they're found once and not for each match.
pub fn ascii85_runs(text: [u8]) -> List<Span> {
  text.find_all_bytes("~>").filter_map(end => ascii85_before(text, end))
}

// Returns true if a match is short enough to turn up by chance, and is inside base64 or ASCII85.
// `ascii85` has where the text is in ASCII85, from `ascii85_runs`.
pub fn is_chance_match(text: [u8], ascii85: [Span], span: Span) -> Bool {
  if span.end - span.start > longest_chance_match { return false }
  next_run = ascii85.get(ascii85.partition_point(run => run.end < span.end))
  (next_run is some(run) and run.start <= span.start)
    or Base64.all.any(alphabet => alphabet.surrounds(text, span))
}
