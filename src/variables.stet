// The ways to write a variable in a path.
import ./places { longest_name }

pub fn opened_count(byte: u8) -> Int {
  match byte {
    '(' | '{' => 1
    ')' | '}' => -1
    else => 0
  }
}

// Returns where a variable in brackets ends, if one starts at `start`, as $(dir $(ME)) does.
pub fn variable_end(text: [u8], start: Size) -> Size? {
  if text.get(start) != '$' { return none }
  var depth = 0
  for index, byte in text[start + 1..].first_items(longest_name) {
    depth += opened_count(byte)
    if byte == '\n' or (index == 0 and depth != 1) { break }
    if depth == 0 { return start + index + 2 }
  }

  none
}

// Returns where a variable in brackets starts, if one ends at `end`.
pub fn variable_start(text: [u8], end: Size) -> Size? {
  var depth = 0
  for at in reverse max(end - longest_name, 1)..end {
    depth -= opened_count(text[at])
    if text[at] == '\n' or (at == end - 1 and depth != 1) { break }
    if depth == 0 {
      return if text[at - 1] == '$' { at - 1 } else { none }
    }
  }

  none
}

// A template is a variable with one of these on each side, as in @HERE@ and %HERE%.
const template_marks: [u8] = "@%"

// Returns true if all of a name is a variable, so that it can stand for a folder.
pub fn is_variable(name: [u8]) -> Bool {
  name.starts_with("$")
    or (name.size > 2 and template_marks.has(name[0]) and name[name.size - 1] == name[0])
}

// Returns true if a variable is anywhere in a name. That takes more care than `is_variable` does,
// since a % with more of the name after it may start an escape, as the second of %C3%A8 does.
pub fn has_variable(name: [u8]) -> Bool {
  name.has('$') or template_marks.any(mark => has_template(name, mark))
}

fn has_template(name: [u8], mark: u8) -> Bool {
  if not name.has(mark) { return false }
  parts = name.split(mark).list()
  for index in 2..parts.size {
    is_escape_next = mark == '%' and parts[index].first_items(2).parse_digits(16) is not none
    if not parts[index - 1].is_empty() and not is_escape_next { return true }
  }

  false
}

pub type Form = bare | bracketed

// Returns how the home folder's variable is written, if a text ends with it.
pub fn home_at_end(text: [u8]) -> Form? {
  if text.ends_with("$HOME") { return :bare }
  if text.ends_with("$\{HOME}") or text.ends_with("$(HOME)") { :bracketed } else { none }
}
