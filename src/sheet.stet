// The sheet has a line for each term and reason among the list's matches, for the maker to edit.
import ./excerpts { excerpt, printable }
import ./matches { Match, Verdict }
import ./words { Span }

pub type Verb = leave | change

// Returns what a match is called on the sheet.
pub fn term(text: [u8], span: Span) -> Text {
  (before, after) =
    excerpts.context(text, span, byte => byte.is_letter() or byte.is_digit() or byte == '_')
  var shown = printable("{before}{excerpt(span.of(text))}{after}")

  // A tag between a name's words may hold anything, but the line has to be read as it was written.
  while shown.has('"') and term_end("{shown}\"") is some((quote, _)) {
    shown.insert(quote + 1, `\`)
  }

  shown
}

const after_term = "\": "

// Returns the first quote that's followed by a reason and then by nothing but a comment. A term may
// have quotes and # in it, and so may a comment.
fn term_end(line: Str) -> (Size, Verdict)? {
  for at, byte in line.bytes {
    if byte != '"' { continue }
    rest = line[at..].strip_prefix(after_term) else continue
    reason = rest.cut('#').0.trim_end()
    if Verdict.all.first_where(verdict => verdict.reason == reason) is some(verdict) {
      return (at, verdict)
    }
  }

  none
}

pub data Line { place: Str?, verb: Verb, term: Str, verdict: Verdict }

// Returns a line's place, its verb, and what comes after the quote that opens its term.
fn split_at_verb(line: Str) -> (Str?, Verb, Str)? {
  for at, byte in line.bytes {
    if byte != '"' { continue }
    for verb in Verb.all {
      before = line[..at].strip_suffix("{verb.name} ") else continue
      if before.is_empty() { return (none, verb, line[at + 1..]) }
      if before.strip_suffix(": ") is some(place) and not place.is_empty() {
        return (place, verb, line[at + 1..])
      }
    }
  }

  none
}

pub type Misreading = other_form | unknown_reason

pub fn read_line(line: Str) -> Line {
  (place, verb, rest) = split_at_verb(line) else fail Misreading.other_form
  if not rest.contains(after_term) { fail Misreading.other_form }
  (end, verdict) = term_end(rest) else fail Misreading.unknown_reason
  if end == 0 { fail Misreading.other_form }
  Line { place, verb, term: rest[..end], verdict }
}

data Row { first_place: Text, count: Int = 0 }

pub type Sheet { rows: Map<(Text, Verdict), Row> = Map() }

pub fn Sheet.new() -> Sheet { Sheet {} }

// `path` is the entry's in the project, and `part` says where in it the match is.
pub fn Sheet.add(edit self, path: Str, part: Str, text: [u8], found: Match) {
  if found.verdict is :kept { return }
  key = (term(text, found.span), found.verdict)
  @rows.get_or_insert_by(key, () => Row { first_place: printable("{path}:{part}") }).count += 1
}

pub fn Sheet.lines(self) -> List<Text> {
  @rows.map(((named, verdict), row) => {
    verb: Verb = if verdict.is_replaced { :change } else { :leave }
    "{verb.name} \"{named}\": {verdict.reason} # {row.count}, first at {row.first_place}"
  })
}
