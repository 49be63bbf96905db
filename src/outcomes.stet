// What becomes of each match, once the maker's decisions are taken into account.
import ./changes { Agreed }
import ./matches { Match }
import ./sheet { Verb }

// `verb` is none unless a decision settles the match. If one changes a match that would have been
// left, `changes` has the replacements that do it.
pub data Outcome { found: Match, verb: Verb? = none, changes: List<Match> = [] }

pub fn Outcome.is_replaced(self) -> Bool {
  if @verb is some(verb) { verb is :change } else { @found.verdict.is_replaced }
}

pub fn Outcome.is_uncertain(self) -> Bool { @verb is none and @found.verdict.is_uncertain }

pub fn Outcome.reason(self) -> Str {
  if @verb is none { @found.verdict.reason } else { "as decided" }
}

// Returns true if the match is replaced just as it would be with no decisions.
fn Outcome.is_replaced_as_found(self) -> Bool { @found.verdict.is_replaced and @verb != :leave }

pub spec fn are_in_order(text: [u8], outcomes: [Outcome]) -> Bool {
  every i, one in outcomes {
    one.found.span.end <= text.size and every earlier in outcomes[..i] {
      matches.comes_before(earlier.found, one.found.span.start)
    }
  }
}

pub spec fn Outcome.changes_only_itself(self) -> Bool {
  (@changes.is_empty() or @verb == :change) and changes.are_within(@found.span, @changes)
}

pub spec fn Outcome.follows_from(self, earlier: Outcome) -> Bool {
  @found == earlier.found
    and (self == earlier or not earlier.changes.is_empty())
    and (@changes_only_itself() or not earlier.changes_only_itself())
}

fn Outcome.has_to_stay(self) -> Bool {
  if @verb is some(verb) {
    verb is :leave
  } else {
    @found.verdict is :kept | :shared_part | :unreadable
  }
}

// A match that would have been left may share letters with another. It's unsettled again if
// changing it would alter what becomes of that one.
pub fn unsettle_clashes(edit outcomes: List<Outcome>) {
  claim outcomes.size == (old outcomes).size
  claim every i, one in outcomes { one.follows_from((old outcomes)[i]) }

  if outcomes.all(one => one.changes.is_empty()) { return }
  var agreed = Agreed()
  for one in outcomes {
    if one.is_replaced_as_found() { agreed.add(one.found) }
    if one.has_to_stay() { agreed.pin(one.found.span) }
  }

  for edit one in outcomes {
    if one.changes.is_empty() { continue }
    one.changes = agreed.fit_in(one.found.span, one.changes) else []
    if one.changes.is_empty() { one.verb = none }
  }
}

// Adds the changes that are in order and apart, and that overlap nothing in `standing`.
fn merge(text: [u8], standing: [Match], added: [Match]) -> List<Match> {
  proved require matches.are_in_order(text, standing)
  proved require every one in standing { one.verdict.is_replaced }
  claim matches.are_in_order(text, result)
  claim every one in standing { result.has(one) }
  claim every one in result { standing.has(one) or added.has(one) }

  var merged = List<Match>(), end: Size = 0, added_done: Size = 0
  for index in 0..standing.size + 1 {
    invariant matches.are_in_order(text, merged) and every one in merged { one.span.end <= end }
    invariant every one in merged { standing.has(one) or added.has(one) }

    limit = standing.get(index)?.span.start else text.size
    while added.get(added_done) is some(change) and change.span.start < limit {
      invariant matches.are_in_order(text, merged) and every one in merged { one.span.end <= end }
      invariant end <= limit
      invariant every one in standing[..index] { merged.has(one) }

      if end <= change.span.start and change.span.end <= limit {
        merged.push(change)
        end = change.span.end
      }

      added_done += 1
    }

    if standing.get(index) is some(one) {
      merged.push(one)
      end = one.span.end
    }
  }

  merged
}

// Returns what's replaced in the text. Where matches that share letters agree on a change, it's
// made once.
pub fn replacements(text: [u8], outcomes: [Outcome]) -> List<Match> {
  proved require are_in_order(text, outcomes)
  claim matches.are_in_order(text, result)

  // A decision takes no replacement from another match, and adds none but its own.
  claim every one in outcomes {
    if one.found.verdict.is_replaced and one.verb != :leave { result.has(one.found) }
  }

  claim every replaced in result {
    any one in outcomes {
      (replaced == one.found and one.found.verdict.is_replaced and one.verb != :leave)
        or one.changes.has(replaced)
    }
  }

  standing = outcomes.filter_map(one => if one.is_replaced_as_found() { one.found } else { none })
  var added = outcomes.flat_map(one => one.changes)
  if added.is_empty() { return standing }
  added.sort_by_int(change => change.span.start)
  merge(text, standing, added)
}

pub fn apply(text: [u8], outcomes: [Outcome]) -> List<u8> {
  proved require are_in_order(text, outcomes)
  claim result == matches.apply(text, replacements(text, outcomes))

  matches.apply(text, replacements(text, outcomes))
}
