// Recognizes a URL, a variable or a star in the folders before a match, by the text alone.
import ./path_parts { is_escape, is_slash, name_start }
import ./variables { has_variable, variable_end }
import ./words { Span }

// Returns where a name starts, with any quote that opens it, as in $PARTS/"x".
fn quoted_name_start(line: [u8], end: Size) -> Size {
  var start = name_start(line, end)
  if start == end and is_slash(line, end) and path_parts.may_close(line, end - 1) {
    start = 1 + (line[..end - 1].find_last(line[end - 1]) else return end)
  }

  if not path_parts.may_open(line, start - 1) { return start }
  if line.get(start - 2) == '\\' and line[start - 1] == '"' and is_slash(line, start - 3) {
    return start - 2
  }

  start - 1
}

// The path that reaches to some place in a line. Its folders begin with the innermost.
data Way { start: Size, folders: List<[u8]> }

fn way_to(line: [u8], end: Size) -> Way {
  var folders = List<[u8]>(), start = quoted_name_start(line, end)
  while is_slash(line, start - 1) and not is_escape(line, start - 1) {
    slash = start - 1
    start = quoted_name_start(line, slash)
    folders.push(line[start..slash])
  }

  Way { start, folders }
}

const url_ends = ascii_set(" \t\"'`<>]|,")

// A URL goes on past punctuation that ends another path, as in http://a:80/b?c=d.
fn Way.is_in_url(self, line: [u8]) -> Bool {
  var unopened_count = 0
  for at in reverse 0..@start {
    if line[at..].starts_with("://") or line[at..].starts_with(`:\/\/`) {
      return unopened_count <= 0
    }

    if url_ends.has(line[at]) or is_escape(line, at) { break }
    unopened_count -= variables.opened_count(line[at])
  }

  false
}

// What's in one pair of quotes may be several folders.
fn are_unknown(folders: [u8]) -> Bool { path_parts.is_unknown(folders) or folders.contains("://") }

fn is_unknown_at(line: [u8], end: Size) -> Bool {
  way = way_to(line, end)
  way.folders.any(are_unknown) or way.is_in_url(line)
}

// Most of what's in quotes is prose or code, so only the folders before the first space count.
fn is_unknown_in_quotes(line: [u8], end: Size, quote: u8) -> Bool {
  opening = line[..end].find_last(quote) else return false
  is_in_variable = line.get(opening + 1) == ')'  // as in "$(dirname "$0")/a b"
  if not line[end..].has(quote) or not (is_in_variable or path_parts.may_open(line, opening)) {
    return false
  }

  var at = opening + 1, folders_end = at
  while at < end and line[at] != ' ' and not is_escape(line, at) {
    if is_slash(line, at) { folders_end = at + 1 }
    at = variable_end(line, at) else at + 1
  }

  if is_escape(line, at) { return false }
  are_unknown(line[opening + 1..folders_end]) or is_unknown_at(line, folders_end)
}

const signs = ascii_set("$*@%:")

// Returns true if the path has :// before the match, or a folder with a variable or * in it.
pub fn has_unknown_folder(text: [u8], span: Span, may_have_spaces: Bool) -> Bool {
  around = path_parts.line_around(text, span)
  (line, at) = (around.of(text), span.start - around.start)
  if line[..at].find_in(signs) is none { return false }
  if is_unknown_at(line, at) { return true }
  may_have_spaces and (is_unknown_in_quotes(line, at, '"') or is_unknown_in_quotes(line, at, '\''))
}

// A path is read from its last variable in brackets, which stands for the project's folder. That's
// wrong where plain folders come first, as in ../shared/$(ARCH)/x, and then this returns true.
pub fn is_cut_at_variable(text: [u8], span: Span) -> Bool {
  around = path_parts.line_around(text, span)
  (line, at) = (around.of(text), span.start - around.start)
  if not line[..at].has('$') { return false }
  folders = way_to(line, at).folders
  last = folders.find_where(name => name.contains("$(") or name.contains("$\{")) else return false
  folders[last..].any(name => not name.is_empty() and not has_variable(name))
}
