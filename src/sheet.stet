// The sheet has a line for each term and reason among the list's matches, for the maker to edit.
import ./excerpts { excerpt, printable }
import ./matches { Match, Verdict }
import ./words { Span }

pub type Verb = leave | change

// Returns what a match is called on the sheet.
pub fn term(text: [u8], span: Span) -> Text {
  (before, after) =
    excerpts.context(text, span, byte => byte.is_letter() or byte.is_digit() or byte == '_')
  printable("{before}{excerpt(span.of(text))}{after}")
}

data Row { first_place: Text, count: Int = 0 }

pub type Sheet { rows: Map<(Text, Verdict), Row> = Map() }

pub fn Sheet.new() -> Sheet { Sheet {} }

// `path` is the entry's in the project, and `part` says where in it the match is.
pub fn Sheet.add(edit self, path: Str, part: Str, text: [u8], found: Match) {
  if found.verdict is :kept { return }
  key = (term(text, found.span), found.verdict)
  @rows.get_or_insert_by(key, () => Row { first_place: printable("{path}:{part}") }).count += 1
}

pub fn Sheet.lines(self) -> List<Text> {
  @rows.map(((named, verdict), row) => {
    verb: Verb = if verdict.is_replaced { :change } else { :leave }
    "{verb.name} \"{named}\": {verdict.reason} # {row.count}, first at {row.first_place}"
  })
}
