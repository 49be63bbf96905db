// What becomes of each match, once the maker's decisions are taken into account.
import ./matches { Match }
import ./sheet { Verb }

// `verb` is none unless a decision settles the match.
pub data Outcome { found: Match, verb: Verb? = none }

pub fn Outcome.is_replaced(self) -> Bool {
  if @verb is some(verb) { verb is :change } else { @found.verdict.is_replaced }
}

pub fn Outcome.is_uncertain(self) -> Bool { @verb is none and @found.verdict.is_uncertain }

pub fn Outcome.reason(self) -> Str {
  if @verb is none { @found.verdict.reason } else { "as decided" }
}

// Returns true if the match is replaced just as it would be with no decisions.
fn Outcome.is_replaced_as_found(self) -> Bool { @found.verdict.is_replaced and @verb != :leave }

pub spec fn are_in_order(text: [u8], outcomes: [Outcome]) -> Bool {
  every i, one in outcomes {
    one.found.span.end <= text.size and every earlier in outcomes[..i] {
      matches.comes_before(earlier.found, one.found.span.start)
    }
  }
}

// Returns what's replaced in the text.
pub fn replacements(text: [u8], outcomes: [Outcome]) -> List<Match> {
  proved require are_in_order(text, outcomes)
  claim matches.are_in_order(text, result)

  outcomes.filter(one => one.is_replaced_as_found()).map(one => one.found)
}

pub fn apply(text: [u8], outcomes: [Outcome]) -> List<u8> {
  proved require are_in_order(text, outcomes)

  matches.apply(text, replacements(text, outcomes))
}
