// What a path looks like in a text: its slashes, quotes, escapes and ends.
//
// Paths are read in two directions, since two questions are asked of them:
// - Outward from a match, in `readings`, to learn whose name the match is. The path may begin with
//   anything, so its start has to be guessed, and it's only read as far as the match's own name.
// - Forward from a slash, in `path_starts` and `path_names`, to learn whether the copy breaks it.
//   There may be no match at all. Its start is one of a few that can be recognized, and it's read a
//   name at a time, for as long as the disk has those names.
//
// What the two have in common is here and in `variables`.
import ./places { longest_name, longest_path }
import ./variables { has_variable, variable_start }
import ./words { Span }

// A name may have each of its bytes written as %XX.
pub const longest_written_name = 3 * longest_name

pub const slashes = ascii_set("/\\")
pub const path_ends = ascii_set(" \t\r\n\"'`<>()[]\{};,:=|&*?!")
pub const escapes_and_quotes = ascii_set("\\%&\"'")

// Returns true for a slash, and for a backslash that doesn't escape a space or a closing quote.
pub fn is_slash(text: [u8], at: Int) -> Bool {
  if text.get(at) != '\\' { return text.get(at) == '/' }
  next = text.get(at + 1)
  is_doubled = text.get(at - 1) == '\\' and text.get(at - 2) != '\\'
  next != ' ' and (next != '"' or is_doubled or words.kind_at(text, at + 2) is not :gap)
}

// Returns true for a \n, \r or \t that doesn't look like the start of a name, as \temp does.
pub fn is_escape(text: [u8], at: Int) -> Bool {
  text.get(at - 1) != '\\'
    and text.get(at) == '\\'
    and text.get(at + 1) is some('n' | 'r' | 't')
    and words.is_boundary(text, at + 2)
}

pub fn is_quote(text: [u8], at: Int) -> Bool { text.get(at) is some('"' | '\'') }

// A line's quotes needn't pair up, so these two go by what's beside one.
pub fn may_open(text: [u8], at: Int) -> Bool {
  is_quote(text, at)
    and text.get(at + 1) is some(next)
    and (next is '(' | '*' or not path_ends.has(next))
}

pub fn may_close(text: [u8], at: Int) -> Bool {
  is_quote(text, at)
    and text.get(at - 1) is some(last)
    and (last is ')' | '}' | '*' or not path_ends.has(last))
}

// Returns where the name that reaches to `end` starts, taking in its variables and wildcards.
pub fn name_start(text: [u8], end: Size) -> Size {
  var at = end
  while at > max(end - longest_written_name, 0) and not is_slash(text, at - 1) {
    byte = text[at - 1]
    if byte == '*' or not path_ends.has(byte) {
      at -= 1
    } else if byte is ' ' | '(' | ')' | '&' and text.get(at - 2) == '\\' {
      at -= 2
    } else {
      at = variable_start(text, at) else break
    }
  }

  at
}

// Returns true if a name stands for others, which only show when a script runs.
pub fn is_unknown(name: [u8]) -> Bool { name.has('*') or has_variable(name) }

// Returns the part of a match's line that a path could take up.
pub fn line_around(text: [u8], span: Span) -> Span {
  before = text[..span.start].last_items(longest_path)
  after = text[span.end..].first_items(longest_path)
  Span {
    start: span.start - before.size + (before.find_last('\n') else -1) + 1,
    end: span.end + after.find_or_end('\n'),
  }
}

// `quote` is already open where `written` starts.
pub fn without_quotes(written: [u8], quote: u8? = none) -> List<u8> {
  var path = List<u8>(), open = quote
  for byte in written {
    if open == byte {
      open = none
    } else if open is none and byte is '"' | '\'' {
      open = byte
    } else {
      path.push(byte)
    }
  }

  path
}

// Removes the backslashes with which a shell line keeps spaces and punctuation in a path, and those
// that JSON may put before a slash. It also reads XML's &amp;.
pub fn without_escapes(written: [u8]) -> List<u8> {
  var path = List<u8>()
  for byte in written {
    if (path_ends.has(byte) or byte == '/') and path.last() == '\\' { _ = path.pop() }
    path.push(byte)
  }

  path.replace("&amp;", "&")
}

pub fn may_be_plain_name(name: [u8]) -> Bool {
  name.starts_with(".") or name.starts_with("_") or words.kind_at(name, 0) is not :gap
}

// Returns true if a name that starts at `at` comes after another of the same path.
pub fn is_inside_path(text: [u8], at: Size) -> Bool {
  slash = if is_quote(text, at - 1) { at - 2 } else { at - 1 }
  if not is_slash(text, slash) { return false }
  is_comment = text[..slash + 1].ends_with("//")
    and name_start(text, slash - 1) == slash - 1
    and not is_slash(text, slash - 2)
  not is_comment
}

// Returns true for a name that ends in `..`, as -I.. does. More dots than that are an ellipsis.
pub fn ends_with_parent(name: [u8]) -> Bool { name.ends_with("..") and not name.ends_with("...") }

// A full stop is more likely to end the sentence than the name.
pub fn without_full_stop(text: [u8], end: Size) -> Size {
  if text[end - 1] == '.' { end - 1 } else { end }
}

pub type Direction = outward | forward

// A name's tail is what only follows it: a link's #top, the backslash of \" or \n, or a sentence's
// punctuation. The two directions differ on spaces and dots. Read outward, a name is cut at a space
// by a narrower reading, and its full stop is dropped afterward, so only an ellipsis counts here.
pub fn may_start_tail(text: [u8], at: Size, direction: Direction) -> Bool {
  match (text[at], direction) {
    ('-' | '_' | '%', _) | (' ', :outward) => false
    ('.', :outward) => text.get(at + 1) == '.'
    ('.', :forward) => words.kind_at(text, at + 1) is :gap
    else => words.kind_at(text, at) is :gap
  }
}
