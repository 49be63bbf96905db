// The ways to read a path outward from a match, since a text doesn't say how it's quoted or
// escaped. `path_parts` says why paths are also read forward.
import system
import ./path_parts { line_around, path_ends, without_full_stop }
import ./places { longest_name, longest_path }
import ./variables { variable_start }
import ./words { Span }

// The path that a match is in, as far as the name that holds the match. `first_word` is what that
// name starts with, if the match is in a later word. At most `tail_size` bytes follow the match.
pub data Mention { folders: List<Text>, name: Text, first_word: Text?, tail_size: Size }

// Returns where an unquoted path lies, if `ends_path` says which places it can't include.
fn unquoted_extent(text: [u8], line: Span, span: Span, ends_path: fn(Size) -> Bool) -> Span {
  var start = span.start, end = span.end
  while start > line.start and not ends_path(start - 1) { start -= 1 }
  while end < line.end and not ends_path(end) and text[end] != '/' { end += 1 }
  Span { start, end: without_full_stop(text, end) }
}

fn escaped_extent(text: [u8], line: Span, span: Span) -> Span {
  unquoted_extent(text, line, span, at => path_ends.has(text[at]) and text.get(at - 1) != '\\')
}

// Returns where a path that fills the nearest quotes may lie. Punctuation may be part of a name, or
// end a flag or a variable, as in "--include=../R&D Parts" and "${TOP}/${SUB}/../Shared Parts".
fn quoted_extents(text: [u8], line: Span, span: Span, quote: u8) -> List<Span> {
  (_, some(before)) = text[line.start..span.start].cut_last(quote) else return []
  (after, some(_)) = text[span.end..line.end].cut(quote) else return []
  lead_sizes = [0, punctuation_end(before.cut('/').0), punctuation_end(before)]
  filling = lead_sizes.map(size => Span {
    start: span.start - before.size + size,
    end: span.end + after.find_or_end('/'),
  })

  quotes = Span { start: span.start - before.size - 1, end: span.end + after.size + 1 }
  if pieced_extent(text, line, span, quotes) is some(pieced) { [pieced] + filling } else { filling }
}

fn punctuation_end(part: [u8]) -> Size {
  (part.find_last_where(byte => byte != ' ' and path_ends.has(byte)) else -1) + 1
}

// A shell lets quotes hold just a part of a path, as in "$HERE"/../lib and ../'Shared Parts'/lib.
// This widens an extent to take in such parts before it.
fn with_earlier_pieces(text: [u8], line: Span, extent: Span) -> Span {
  var start = extent.start
  while start > line.start and is_joined_quote(text, start - 1) {
    opening = text[line.start..start - 1].find_last(text[start - 1]) else break
    start = escaped_extent(text, line, Span { start: line.start + opening, end: start }).start
  }

  Span { ..extent, start }
}

// Returns where a path lies, if the quotes around its match hold just a part of it.
fn pieced_extent(text: [u8], line: Span, span: Span, quotes: Span) -> Span? {
  around = escaped_extent(text, line, quotes)
  extent = with_earlier_pieces(text, line, Span {
    start: if is_joined_quote(text, quotes.start) { around.start } else { quotes.start },
    end: span.end + text[span.end..around.end].find_or_end('/'),
  })

  if extent.start < quotes.start or extent.end > quotes.end { extent } else { none }
}

// Only a slash shows that a quote is in the middle of a path, and not between two of them.
fn is_joined_quote(text: [u8], at: Int) -> Bool {
  text.get(at) is some('"' | '\'') and (text.get(at - 1) == '/' or text.get(at + 1) == '/')
}

fn usual_extents(text: [u8], line: Span, span: Span) -> List<Span> {
  var extents = quoted_extents(text, line, span, '"') + quoted_extents(text, line, span, '\'')
  escaped = escaped_extent(text, line, span)
  extents.extend([with_earlier_pieces(text, line, escaped), escaped])
  extents.push(unquoted_extent(text, line, span, at => path_ends.has(text[at])))
  extents
}

const name_punctuation = ascii_set("&()")

// Returns false for the punctuation of && or a variable, and for what comes just before a path.
fn may_punctuate_name(text: [u8], at: Size) -> Bool {
  if text[at] == ')' { return variable_start(text, at + 1) is none }
  name_punctuation.has(text[at])
    and not text[..at + 1].ends_with("&&")
    and not text[at + 1..].starts_with("..")
}

// Returns where an unquoted path may lie if its names have & or brackets, as R&D/panel(old).svg
// has.
fn punctuated_extents(text: [u8], line: Span, span: Span) -> List<Span> {
  if not text[line.start..span.start].has('/') { return [] }
  widest = unquoted_extent(text, line, span, at => {
    path_ends.has(text[at]) and text.get(at - 1) != '\\' and not may_punctuate_name(text, at)
  })

  // Any of the first name's punctuation may be what comes before the path, as in f(lib/R&D/x).
  slash = widest.start + (text[widest.start..span.start].find('/') else return [])
  var extents: List<Span> = [with_earlier_pieces(text, line, widest), widest]
  for at in max(widest.start, slash - longest_name)..slash {
    if name_punctuation.has(text[at]) { extents.push(Span { ..widest, start: at + 1 }) }
  }

  // The usual readings have the rest, such as the path of a Markdown link.
  extents.filter(
    extent => extent.of(text).trim_end_chars(")").find_in(name_punctuation) is not none
  )
}

// Most & and brackets are code, so the readings that take them for part of a name are kept apart.
pub type Breadth = usual | punctuated

// A text doesn't say whether its quotes hold a path or a sentence, or whether %20 is a space. So
// this returns each way to read the path around a match, with the widest first.
pub fn mentions_around(text: [u8], span: Span, breadth: Breadth) -> List<Mention> {
  line = line_around(text, span)
  var extents = match breadth {
    :usual => usual_extents(text, line, span)
    :punctuated => punctuated_extents(text, line, span)
  }

  extents.dedup()
  var mentions = List<Mention>()
  for extent in extents {
    written = extent.of(text)
    context = Context {
      lead: text[..extent.start],
      before: text[extent.start..span.start],
      tail_size: extent.end - span.end,
    }

    mentions.push_unique(context.mention(written))
    if written.find_in(path_parts.escapes_and_quotes) is none { continue }

    unescaped = path_parts.without_escapes(written)
    add_decoded(edit mentions, context, unescaped)
    unquoted = path_parts.without_quotes(unescaped)
    if unquoted != unescaped {
      lead_size = punctuation_end(unquoted.cut('/').0)
      add_decoded(edit mentions, context, unquoted)
      add_decoded(
        edit mentions,
        Context { ..context, lead: unquoted[..lead_size] },
        unquoted[lead_size..],
      )
    }
  }

  mentions
}

// Reads \ and \\ as /, but leaves the backslash that escapes a space.
fn with_slashes(written: [u8]) -> List<u8> {
  written.split_bytes(`\ `).map(part => part.replace(`\\`, "/").replace(`\`, "/")).join(`\ `.bytes)
}

// Returns the ways to read the path around a match, if its backslashes stand for slashes.
pub fn slashed_mentions_around(text: [u8], span: Span, breadth: Breadth) -> List<Mention> {
  line = line_around(text, span)
  if not text[line.start..span.start].has('\\') { return [] }
  (before, matched) = (with_slashes(text[line.start..span.start]), span.of(text))
  slashed = concat([before, matched, with_slashes(text[span.end..line.end])])
  mentions_around(slashed, Span { start: before.size, end: before.size + matched.size }, breadth)
}

fn add_decoded(edit mentions: List<Mention>, context: Context, path: [u8]) {
  mentions.push_unique(context.mention(path))
  if path.has('%') {
    mentions.push_unique(context.mention(path.percent_decode_lenient()))
  }
}

// The text that leads up to a path, the path's own up to the match, and how much of it comes after.
data Context { lead: [u8], before: [u8], tail_size: Size }

// `bytes` is what the path is taken to say.
fn Context.mention(self, bytes: [u8]) -> Mention {
  path = system.decode_file_name(bytes)
  (folder, some(name)) = path.cut_last('/')
    else return Mention { folders: [], name: path, first_word: none, tail_size: @tail_size }
  (word, more) = (@before.cut_last('/').1 else []).cut_in(path_ends)
  Mention {
    folders: read_folder(@lead, folder),
    name,
    first_word: more.map(_ => system.decode_file_name(word)),
    tail_size: @tail_size,
  }
}

// Returns the name without its tail. A name may have punctuation too, so each place where that may
// start is tried, from the last.
pub fn Mention.shorter_names(self) -> List<Str> {
  var shorter = List<Str>()
  for at in reverse max(@name.size - @tail_size, 1)..min(@name.size, longest_name + 1) {
    if path_parts.may_start_tail(@name, at, :outward) {
      shorter.push(@name[..without_full_stop(@name, at)])
    }
  }

  shorter.filter(name => name is not "" | "." | "..")
}

// Returns the ways to read the folder of a path, given the text that comes before it.
fn read_folder(lead: [u8], written: Str) -> List<Text> {
  is_after_variable = lead.last() is some(')' | '}')
  folder = without_lead(written, is_after_variable)
  var folders: List<Text> = [folder]
  if joined_to_variable(written, is_after_variable) is some(path) { folders.insert(0, path) }
  if from_home(lead, written) is some(path) { folders.insert(0, path) }
  if without_mark(folder) is some(unmarked) { folders.push(unmarked) }
  folders
}

// A variable may end in its own slash, as in $(HERE)lib and $HERE../lib.
fn joined_to_variable(folder: Str, is_after_variable: Bool) -> Str? {
  first = folder.cut('/').0
  if first.has('$') and first.ends_with("..") { return folder[first.size - 2..] }
  if is_after_variable and not first.is_empty() { folder } else { none }
}

// Returns a path that starts with $HOME as one that starts with ~. Reading forward takes every form
// alike. Here a bracket ends the path, so ${HOME} is looked for in the text before it.
fn from_home(lead: [u8], folder: Str) -> Text? {
  (first, rest) = folder.cut('/')
  is_home = variables.home_at_end(first) == :bare
    or (first.is_empty() and variables.home_at_end(lead) == :bracketed)
  if is_home { "~/{rest else ""}" } else { none }
}

// Drops a compiler's flag, and a variable that is taken to stand for the project, as in -I../lib,
// $HERE/lib, ${KIPRJMOD}/lib and @srcdir@/lib. The variable in "$CC ../lib" is no part of the path.
fn without_lead(folder: Str, is_after_variable: Bool) -> Str {
  path = folder.strip_prefix("-I") else folder.strip_prefix("-L") else folder
  (first, rest) = path.cut('/')
  is_variable =
    (is_after_variable or variables.is_variable(first)) and first.find_in(path_ends) is none
  if is_variable { rest else "." } else { path }
}

// Any other flag or mark shows by the path after it, as in -T../lib, -T/lib and //../lib.
fn without_mark(folder: Str) -> Str? {
  if folder.strip_prefix("//") is some(commented) { return commented }
  (first, rest) = folder.cut('/')
  if first.find_in(path_ends) is not none or first == ".." { return none }
  if path_parts.ends_with_parent(first) { return folder[first.size - 2..] }
  next = try rest
  if next.starts_with("..") and not path_parts.may_be_plain_name(first) { return next }
  if first.starts_with("-") { folder[first.size..] } else { none }
}
