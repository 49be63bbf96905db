// The names of a path in a text, read forward from its start. `path_parts` says why paths are also
// read outward from a match.
import ./matches { Match }
import ./outcomes { Outcome }
import ./path_parts { is_slash, longest_written_name, path_ends }
import ./variables { variable_end }
import ./words { Span }

// A way to read a text's paths. `found` has its matches, since a space in one doesn't end a path.
pub data Reader { text: [u8], found: [Outcome], replacements: [Match], reads_backslashes: Bool }

// A name as far as it may reach. `quote` is open at its start, and `next_quote` at its end.
pub data WrittenName { span: Span, quote: u8?, next_quote: u8?, quoted_end: Size?, is_last: Bool }

fn Reader.is_separator(self, at: Size) -> Bool {
  if @text.get(at) == '/' {
    return @text.get(at + 1) != '>' or not path_parts.is_quote(@text, at - 1)
  }

  @reads_backslashes and is_slash(@text, at)
}

// Returns the matches that start in a span.
pub fn Reader.matches_in(self, span: Span) -> [Outcome] {
  later = @found[@found.partition_point(one => one.found.span.start < span.start)..]
  later[..later.partition_point(one => one.found.span.start < span.end)]
}

fn Reader.is_in_match(self, at: Size) -> Bool {
  last = @matches_in(Span { start: 0, end: at }).last()?.found else return false
  last.verdict is not :parted and at < last.span.end
}

// Returns true for a backslash that keeps a space or punctuation in a name.
fn is_escaping(text: [u8], at: Size) -> Bool {
  text[at] == '\\'
    and text.get(at + 1) is some(next)
    and path_ends.has(next)
    and next is not '"' | '\r' | '\n'
}

const plain_bytes =
  ascii_set_where(byte => byte.is_letter() or byte.is_digit() or byte is '.' | '-' | '_')

pub fn Reader.name_at(self, start: Size, quote: u8?) -> WrittenName {
  var at = start, open = quote, quoted_end: Size? = none
  limit = min(start + longest_written_name, @text.size)
  while at < limit {
    at = @text[..limit].skip(at, plain_bytes)
    if at == limit or @text[at] == '\n' or @is_separator(at) { break }
    byte = @text[at]
    if variable_end(@text, at) is some(end) {
      at = end
      continue
    }

    if open == byte {
      (open, quoted_end) = (none, at)
    } else if open is none {
      if path_parts.may_open(@text, at) and @text[start..at].trim_chars("\\").is_empty() {
        open = byte
      } else if is_escaping(@text, at) {
        at += 1
      } else if byte == '/' or (path_ends.has(byte) and byte != '*' and not @is_in_match(at)) {
        break
      }
    }

    at += 1
  }

  span = Span { start, end: at }
  WrittenName { span, quote, next_quote: open, quoted_end, is_last: not @is_separator(at) }
}

// Returns where a name may end short of its full extent, from the last place to the first.
pub fn Reader.shorter_ends(self, name: WrittenName) -> List<Size> {
  var ends = List<Size>()
  for at in reverse name.span.start + 1..name.span.end {
    if path_parts.may_start_tail(@text, at, :forward) { ends.push(at) }
  }

  ends
}

// Returns where a name ends if nothing on the disk shows that: at its closing quote, or else at the
// first space or punctuation.
pub fn Reader.likely_end(self, name: WrittenName) -> Size {
  start = name.span.start
  is_quoted = name.is_last and (name.quote is none or not path_ends.has(@text.get(start) else ' '))
  var end = if is_quoted and name.quoted_end is some(quoted_end) {
    quoted_end
  } else {
    min(@name_at(start, none).span.end, name.span.end)
  }

  for at in reverse start..end {
    if @text[at] == '\\' and not is_escaping(@text, at) and at > start { end = at }
  }

  if end > start { path_parts.without_full_stop(@text, end) } else { end }
}

// A text doesn't say whether \ and %20 are escapes, or part of a name.
pub type Decoding = plain | unescaped | percent_decoded

pub fn Decoding.apply(self, written: [u8], quote: u8?) -> List<u8> {
  if self is :plain { return path_parts.without_quotes(written, quote) }
  name = path_parts.without_quotes(path_parts.without_escapes(written), quote)
  if self is :percent_decoded { name.percent_decode_lenient() } else { name }
}

// Returns what the copy's text has in place of a span.
pub fn Reader.renamed(self, span: Span) -> List<u8> {
  var renamed = List<u8>(), done = span.start
  for one in @replacements[
    @replacements.partition_point(earlier => earlier.span.start < span.start)..
  ] {
    if one.span.start >= span.end { break }
    renamed.extend(@text[done..one.span.start])
    renamed.extend(one.replacement)
    done = one.span.end
  }

  if done < span.end { renamed.extend(@text[done..span.end]) }
  renamed
}
