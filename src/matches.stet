// What was decided about each place where the old name appears, and the text that results.
import ./words { Span }

pub table Verdict | is_replaced: Bool | is_uncertain: Bool | reason: Str {
  certain         | true              | false              | "the name"
  odd_separator   | true              | true               | "its separator is unusual"
  buried          | false             | true               | "inside a longer word"
  parted          | false             | true               | "its words may only meet by chance"
  initials        | true              | true               | "taken for the name's initials"
  lone_initials   | false             | true               | "it may be the name's initials"
  clipped         | false             | true               | "it may be short for the name"
  encoded         | false             | true               | "inside what looks like base64"
  number          | false             | true               | "it may be just a number"
  longer_name     | false             | true               | "a longer name, which a folder beside the project has"
  maybe_longer    | true              | true               | "it may be part of a longer name"
  already_new     | false             | true               | "it's the new name already"
  kept            | false             | false              | "given to --keep"
  outside         | true              | true               | "a path outside the project, where nothing has that name"
  astray          | true              | true               | "a path through the old module's folder, which won't reach the copy"
  unfollowed      | true              | true               | "a path that can't be followed"
  shared_part     | false             | true               | "it names a shared part"
  unreadable      | false             | true               | "a path into a folder that can't be read"
}

// Nothing is passed over in silence, unless the maker asked for that.
claim every verdict: Verdict {
  verdict.is_replaced or verdict.is_uncertain or verdict is :kept
}

pub data Match { span: Span, verdict: Verdict, replacement: Text }

pub spec fn spares_longer_words(text: [u8], found: Match) -> Bool {
  not found.verdict.is_replaced or (found.span.end <= text.size and found.span.is_whole(text))
}

// Each match is in the text, and starts after any earlier one that's replaced has ended.
pub spec fn are_in_order(text: [u8], matches: [Match]) -> Bool {
  every i, found in matches {
    found.span.end <= text.size
      and every earlier in matches[..i] { comes_before(earlier, found.span.start) }
  }
}

pub spec fn comes_before(found: Match, at: Int) -> Bool {
  if found.verdict.is_replaced { found.span.end <= at } else { found.span.start <= at }
}

// A match starts at `start` and reaches to `end`, or else an earlier one is replaced and takes that
// first byte with it.
pub spec fn deals_with(found: Match, start: Int, end: Int) -> Bool {
  (found.span.start == start and end <= found.span.end) or replaces(found, start)
}

pub spec fn replaces(found: Match, at: Int) -> Bool {
  found.verdict.is_replaced and found.span.start < at < found.span.end
}

// The text up to `end`, with each replaced match swapped for its replacement.
spec fn spliced(text: [u8], matches: [Match], end: Int) -> [u8] {
  last = matches.last() else return part(text, 0, end)
  earlier = matches[..matches.size - 1]
  if not last.verdict.is_replaced { return spliced(text, earlier, end) }
  spliced(text, earlier, last.span.start) + last.replacement.bytes + part(text, last.span.end, end)
}

spec fn part(text: [u8], start: Int, end: Int) -> [u8] {
  if 0 <= start <= end <= text.size { text[start..end] } else { [] }
}

pub fn apply(text: [u8], matches: [Match]) -> List<u8> {
  proved require are_in_order(text, matches)
  claim result == spliced(text, matches, text.size)
  claim if matches.all(found => not found.verdict.is_replaced) { result == text }

  var output = List<u8>(), done: Size = 0
  for at, found in matches {
    invariant every end: Int {
      spliced(text, matches[..at], end) == output + part(text, done, end)
    }

    if not found.verdict.is_replaced { continue }
    output.extend(text[done..found.span.start])
    output.extend(found.replacement)
    done = found.span.end
  }

  output.extend(text[done..])
  output
}
