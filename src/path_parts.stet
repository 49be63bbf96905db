// The parts that a path has in a text: its slashes, quotes, variables and wildcards.
import ./places { longest_name }
import ./readings { path_ends }
import ./words

// A name may have each of its bytes written as %XX.
pub const longest_written_name = 3 * longest_name

pub const slashes = ascii_set("/\\")

// Returns true for a slash, and for a backslash that doesn't escape a space or a closing quote.
pub fn is_slash(text: [u8], at: Int) -> Bool {
  if text.get(at) != '\\' { return text.get(at) == '/' }
  next = text.get(at + 1)
  is_doubled = text.get(at - 1) == '\\' and text.get(at - 2) != '\\'
  next != ' ' and (next != '"' or is_doubled or words.kind_at(text, at + 2) is not :gap)
}

// Returns true for a \n, \r or \t that doesn't look like the start of a name, as \temp does.
pub fn is_escape(text: [u8], at: Int) -> Bool {
  text.get(at - 1) != '\\'
    and text.get(at) == '\\'
    and text.get(at + 1) is some('n' | 'r' | 't')
    and words.is_boundary(text, at + 2)
}

pub fn is_quote(text: [u8], at: Int) -> Bool { text.get(at) is some('"' | '\'') }

// A line's quotes needn't pair up, so these two go by what's beside one.
pub fn may_open(text: [u8], at: Int) -> Bool {
  is_quote(text, at)
    and text.get(at + 1) is some(next)
    and (next is '(' | '*' or not path_ends.has(next))
}

pub fn may_close(text: [u8], at: Int) -> Bool {
  is_quote(text, at)
    and text.get(at - 1) is some(last)
    and (last is ')' | '}' | '*' or not path_ends.has(last))
}

pub fn opened_count(byte: u8) -> Int {
  match byte {
    '(' | '{' => 1
    ')' | '}' => -1
    else => 0
  }
}

// Returns where a variable in brackets ends, if one starts at `start`, as $(dir $(ME)) does.
pub fn variable_end(text: [u8], start: Size) -> Size? {
  if text.get(start) != '$' { return none }
  var depth = 0
  for index, byte in text[start + 1..].first_items(longest_name) {
    depth += opened_count(byte)
    if byte == '\n' or (index == 0 and depth != 1) { break }
    if depth == 0 { return start + index + 2 }
  }

  none
}

// Returns where a variable in brackets starts, if one ends at `end`.
pub fn variable_start(text: [u8], end: Size) -> Size? {
  var depth = 0
  for at in reverse max(end - longest_name, 1)..end {
    depth -= opened_count(text[at])
    if text[at] == '\n' or (at == end - 1 and depth != 1) { break }
    if depth == 0 {
      return if text[at - 1] == '$' { at - 1 } else { none }
    }
  }

  none
}

// Returns where the name that reaches to `end` starts, taking in its variables and wildcards.
pub fn name_start(text: [u8], end: Size) -> Size {
  var at = end
  while at > max(end - longest_written_name, 0) and not is_slash(text, at - 1) {
    byte = text[at - 1]
    if byte == '*' or not path_ends.has(byte) {
      at -= 1
    } else if byte is ' ' | '(' | ')' | '&' and text.get(at - 2) == '\\' {
      at -= 2
    } else {
      at = variable_start(text, at) else break
    }
  }

  at
}

// The second % of %C3%A8 starts an escape, and doesn't end a variable.
fn has_template(name: [u8], mark: u8) -> Bool {
  if not name.has(mark) { return false }
  parts = name.split(mark).list()
  for index in 2..parts.size {
    is_escape_next = mark == '%' and parts[index].first_items(2).parse_digits(16) is not none
    if not parts[index - 1].is_empty() and not is_escape_next { return true }
  }

  false
}

// A variable is written with $, or as @HERE@ or %HERE%.
pub fn has_variable(name: [u8]) -> Bool {
  name.has('$') or has_template(name, '@') or has_template(name, '%')
}

// Returns true if a name stands for others, which only show when a script runs.
pub fn is_unknown(name: [u8]) -> Bool { name.has('*') or has_variable(name) }
