// What was decided about each place where the old name appears, and the text that results.
import ./words { Span }

pub table Verdict | is_replaced: Bool | is_uncertain: Bool | reason: Str {
  certain         | true              | false              | "the name"
  odd_separator   | true              | true               | "its separator is unusual"
  buried          | false             | true               | "inside a longer word"
  scattered       | false             | true               | "its words may only meet by chance"
  initials        | true              | true               | "taken for the name's initials"
  lone_initials   | false             | true               | "it may be the name's initials"
  clipped         | false             | true               | "it may be short for the name"
  encoded         | false             | true               | "inside what looks like base64"
  longer_name     | false             | true               | "a longer name, which a folder beside the project has"
  already_new     | false             | true               | "it's the new name already"
  kept            | false             | false              | "given to --keep"
  outside         | true              | true               | "a path outside the project, where nothing has that name"
  shared_part     | false             | true               | "it names a shared part"
}

pub data Match { span: Span, verdict: Verdict, replacement: Text }

// The matches are in order, and those that are replaced don't overlap.
pub fn apply(text: [u8], matches: [Match]) -> List<u8> {
  var output = List<u8>(), done: Size = 0
  for found in matches {
    if not found.verdict.is_replaced { continue }
    output.extend(text[done..found.span.start])
    output.extend(found.replacement)
    done = found.span.end
  }

  output.extend(text[done..])
  output
}
