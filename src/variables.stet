// The ways to write a variable in a path.
import ./places { longest_name }

pub fn opened_count(byte: u8) -> Int {
  match byte {
    '(' | '{' => 1
    ')' | '}' => -1
    else => 0
  }
}

// Returns where a variable in brackets ends, if one starts at `start`, as $(dir $(ME)) does.
pub fn variable_end(text: [u8], start: Size) -> Size? {
  if text.get(start) != '$' { return none }
  var depth = 0
  for index, byte in text[start + 1..].first_items(longest_name) {
    depth += opened_count(byte)
    if byte == '\n' or (index == 0 and depth != 1) { break }
    if depth == 0 { return start + index + 2 }
  }

  none
}

// Returns where a variable in brackets starts, if one ends at `end`.
pub fn variable_start(text: [u8], end: Size) -> Size? {
  var depth = 0
  for at in reverse max(end - longest_name, 1)..end {
    depth -= opened_count(text[at])
    if text[at] == '\n' or (at == end - 1 and depth != 1) { break }
    if depth == 0 {
      return if text[at - 1] == '$' { at - 1 } else { none }
    }
  }

  none
}

// The second % of %C3%A8 starts an escape, and doesn't end a variable.
fn has_template(name: [u8], mark: u8) -> Bool {
  if not name.has(mark) { return false }
  parts = name.split(mark).list()
  for index in 2..parts.size {
    is_escape_next = mark == '%' and parts[index].first_items(2).parse_digits(16) is not none
    if not parts[index - 1].is_empty() and not is_escape_next { return true }
  }

  false
}

// A variable is written with $, or as @HERE@ or %HERE%.
pub fn has_variable(name: [u8]) -> Bool {
  name.has('$') or has_template(name, '@') or has_template(name, '%')
}
