// The list of uncertain matches. Each line starts with a place in the copy, as a compiler's does.
import printf
import ./broken_paths { BrokenPath }
import ./matches { Match }
import ./words { Span }

pub type Report {
  lists_all: Bool,
  pub readonly lines: List<Text> = [],
  replaced_count: Int = 0,
  uncertain_count: Int = 0,
}
  // Nothing is ever taken off the list.
  claim every method { (old @lines).is_prefix_of(@lines) }

pub fn Report.new(lists_all: Bool) -> Report { Report { lists_all } }

// Names and text come from files, so they mustn't start a line or move the cursor.
fn printable(line: Str) -> Text {
  printf.replace_control_chars(line.replace("\r", "\\r").replace("\n", "\\n").replace("\t", " "))
}

// Lists something about a whole entry.
pub fn Report.note(edit self, path: Str, message: Str) {
  @uncertain_count += 1
  @lines.push(printable("{path}: {message}"))
}

const context_bytes = 24

fn is_context(byte: u8) -> Bool {
  byte.is_letter() or byte.is_digit() or byte is '_' | '-' | '/' or byte >= 0x80
}

// Returns the start of the identifier or path that a match is in, and its end.
fn context(text: [u8], span: Span) -> (Text, Text) {
  before = text[..span.start].last_items(context_bytes)
  after = text[span.end..].first_items(context_bytes)
  start = (before.find_last_where(byte => not is_context(byte)) else -1) + 1
  end = after.find_where(byte => not is_context(byte)) else after.size
  (before[start..].utf8_lossy(), after[..end].utf8_lossy())
}

const shown_end_bytes = 80

// A name's words may be parted by a whole drawing, which thousands of other matches span too.
fn excerpt(matched: [u8]) -> Text {
  if matched.size <= 2 * shown_end_bytes { return matched.utf8_lossy() }
  start = matched.first_items(shown_end_bytes).trim_partial_char().utf8_lossy()
  end = matched.last_items(2 * shown_end_bytes).utf8_lossy()
  "{start}…{end.last_bytes(shown_end_bytes)}"
}

fn describe(text: [u8], found: Match) -> Text {
  (before, after) = context(text, found.span)
  was = "\"{before}{excerpt(found.span.of(text))}{after}\""
  if not found.verdict.is_replaced { return "left {was}: {found.verdict.reason}" }
  "changed {was} to \"{before}{found.replacement}{after}\": {found.verdict.reason}"
}

// `part` says where in the entry the match is.
fn line_for(path: Str, part: Str, text: [u8], found: Match) -> Text {
  printable("{path}:{part}: {describe(text, found)}")
}

fn Report.add_match(edit self, path: Str, part: Str, text: [u8], found: Match) {
  claim if found.verdict.is_uncertain { @lines == old @lines + [line_for(path, part, text, found)] }

  if found.verdict.is_replaced { @replaced_count += 1 }
  if found.verdict.is_uncertain { @uncertain_count += 1 }
  if found.verdict.is_uncertain or @lists_all { @lines.push(line_for(path, part, text, found)) }
}

// Adds the matches in a short text, such as the entry's name.
pub fn Report.add_part(edit self, path: Str, part: Str, text: [u8], found: [Match]) {
  claim every one in found {
    if one.verdict.is_uncertain { @lines.has(line_for(path, part, text, one)) }
  }

  for each_match in found { @add_match(path, part, text, each_match) }
}

fn line_for_path(path: Str, part: Str, broken: BrokenPath) -> Text {
  reason = "this path won't reach the right place from the copy"
  printable("{path}:{part}: left \"{broken.written.utf8_lossy()}\": {reason}")
}

// Only claims call this, since it reads the text from its start.
fn line_number(text: [u8], at: Size) -> Text { "{1 + text[..at].count(byte => byte == '\n')}" }

// Numbers the lines of places that come in order, without reading the text again for each.
type LineCounter { text: [u8], at: Size = 0, line: Int = 1 }
  claim @at <= @text.size and @line == 1 + @text[..@at].count(byte => byte == '\n')

fn LineCounter.number_at(edit self, at: Size) -> Text {
  require @at <= at <= @text.size
  claim @text == old @text and result == line_number(@text, at)

  @line += @text[@at..at].count(byte => byte == '\n')
  @at = at
  "{@line}"
}

// Adds the matches and the broken paths in a file, in the order of its text. No replacement has a
// line break, so its lines keep their numbers.
pub fn Report.add_text(
  edit self,
  path: Str,
  text: [u8],
  found: [Match],
  broken: [BrokenPath] = [],
) {
  proved require matches.are_in_order(text, found)
  claim every one in found {
    if one.verdict.is_uncertain {
      @lines.has(line_for(path, line_number(text, one.span.start), text, one))
    }
  }

  claim every one in broken {
    @lines.has(line_for_path(path, line_number(text, one.start), one))
  }

  var counter = LineCounter { text }, matches_done: Size = 0, paths_done: Size = 0
  while matches_done < found.size or paths_done < broken.size {
    // What's done of each list has its line.
    invariant every one in found[..matches_done] {
      if one.verdict.is_uncertain {
        @lines.has(line_for(path, line_number(text, one.span.start), text, one))
      }
    }

    invariant every one in broken[..paths_done] {
      @lines.has(line_for_path(path, line_number(text, one.start), one))
    }

    if broken.get(paths_done) is some(next)
        and next.start <= (found.get(matches_done)?.span.start else text.size) {
      @uncertain_count += 1
      @lines.push(line_for_path(path, counter.number_at(next.start), next))
      paths_done += 1
    } else {
      one = found[matches_done]
      @add_match(path, counter.number_at(one.span.start), text, one)
      matches_done += 1
    }
  }
}

pub fn Report.summary(self) -> Text {
  "{@replaced_count.with_noun("replacement", "replacements")}, {@uncertain_count.with_commas()} to check"
}
