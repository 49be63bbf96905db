// Where a text has a path that begins with ../, / or ~/, after any flag or variable.
import ./path_parts { is_escape, is_quote, is_slash, longest_written_name, name_start }
import ./variables { has_variable, variable_end }

// What a path is followed from. `project` is the text's own folder, and then the project's top.
pub type Origin = project | root | home | home_or_project

// The path is shown from `at`, and its names are read from `first`. `quote` is open there.
pub data Start { at: Size, first: Size, origin: Origin, quote: u8? }

// Returns the quote that a path fills, with its flag or variable, which starts at `at`.
fn open_quote(text: [u8], at: Size) -> u8? {
  before = text[..at].last_items(longest_written_name)
  if before.last() is none | some(' ' | '\t') { return none }
  index = try before.find_last_where(byte => byte is '"' | '\'' | '\n')
  if path_parts.may_open(text, at - before.size + index) { before[index] } else { none }
}

// Returns the place after the slash at `slash`, and after any more variables, as in $(A)/$(B)/x.
fn after_variables(text: [u8], slash: Size) -> Size {
  var at = slash
  loop {
    while is_slash(text, at) { at += 1 }
    end = variable_end(text, at) else return at
    if not is_slash(text, end) { return at }
    at = end
  }
}

// Leaves out a lone slash, the tag </a> and a URL's host.
fn may_be_absolute(text: [u8], slash: Size) -> Bool {
  first = if is_slash(text, slash + 1) { slash + 2 } else { slash + 1 }
  if text.get(slash - 1) == ':' and text[slash..].starts_with("//") { return false }
  if text.get(slash - 1) == '<' {
    (name, rest) = text[first..].first_items(longest_written_name).cut_in(path_parts.path_ends)
    if rest is not none and not name.has('/') { return false }
  }

  path_parts.may_be_plain_name(text[if is_quote(text, first) { first + 1 } else { first }..])
}

// Returns where a path starts, if its first slash is at `slash`.
pub fn at_slash(text: [u8], slash: Size) -> Start? {
  if not is_slash(text, slash) { return none }

  // The lead is what's joined to the slash, with perhaps a quote between them.
  var end = slash
  if is_quote(text, end - 1) {
    end -= if text.get(end - 2) == '\\' { 2 } else { 1 }
  }

  var start = name_start(text, end)
  if is_escape(text, start - 1) {
    start += 1
  } else if path_parts.is_inside_path(text, start) {
    return none
  }

  lead = text[start..end]
  is_before_dots =
    text[slash..].first_items(4).trim_start_chars(path_parts.slashes).starts_with("..")
  if path_parts.ends_with_parent(lead) {
    return Start { at: end - 2, first: end - 2, origin: :project, quote: open_quote(text, start) }
  }

  if lead == ".".bytes and is_before_dots {
    return Start { at: start, first: start, origin: :project, quote: open_quote(text, start) }
  }

  if has_variable(lead) {
    first = after_variables(text, slash)
    is_home = variables.home_at_end(lead) is not none
    quote = if end < slash { none } else { open_quote(text, start) }
    return Start {
      at: first,
      first,
      origin: if is_home { :home_or_project } else { :project },
      quote,
    }
  }

  if end == slash and path_parts.may_be_plain_name(lead) { return none }
  if lead.ends_with("~") {
    return Start { at: end - 1, first: end, origin: :home, quote: open_quote(text, start) }
  }

  if not may_be_absolute(text, slash) { return none }
  quote = open_quote(text, if end < slash { slash } else { start })
  if not is_before_dots {
    return Start { at: slash, first: slash, origin: :root, quote }
  }

  // Something that stands for a folder came before it, as in `pwd`/.. or here + "/..".
  first = after_variables(text, slash)
  Start { at: first, first, origin: :project, quote }
}
