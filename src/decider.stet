// Settles the matches that the maker's decisions name.
import system
import ./changes { Changer }
import ./decisions { BadLine, Decision, Decisions, TextLine }
import ./excerpts { LineCounter }
import ./matches { Match, Verdict }
import ./outcomes { Outcome }
import ./places
import ./renamer { Renamer }
import ./sheet

pub data Decider { renamer: Renamer, decisions: Decisions }

// Returns why a match mustn't be changed, if it's in a path to a shared part or may be. `judge`
// follows the path around a match.
fn reason_to_spare<E>(
  one: Match,
  changes: [Match],
  judge: fn(Match) -> Verdict? fails E,
) -> Verdict? {
  claim if succeeds and result is some(verdict) { verdict is :shared_part | :unreadable }

  // A path may hold all of the match, or end with one of its words.
  var spans = changes.map(change => change.span)
  if one.span.end - one.span.start < places.longest_path { spans.push_unique(one.span) }
  var reason: Verdict? = none
  for span in spans {
    verdict = judge(Match { ..one, span })
    if verdict == :shared_part { return :shared_part }
    if verdict == :unreadable { reason = :unreadable }
  }

  reason
}

// What the decisions may make of a match, on the line where it's found.
spec fn Decider.allows(self, text: [u8], one: Match, line: TextLine?, outcome: Outcome) -> Bool {
  verb = @decisions.covering(sheet.term(text, one.span), one.verdict, line).first()?.verb
  if verb is none or one.verdict is :kept { return outcome == Outcome { found: one } }

  // The verb that an unedited sheet has, and any `leave`, settle the match and do nothing else.
  if verb == :leave or one.verdict.is_replaced { return outcome == Outcome { found: one, verb } }
  outcome.found.span == one.span
    and not outcome.found.verdict.is_replaced
    and (outcome.found.verdict == one.verdict or outcome.found.verdict.is_uncertain)
    and outcome.changes_only_itself()
    and (outcome.changes.is_empty()
      or (one.verdict is not :shared_part and outcome.found.verdict is not :shared_part))
}

spec fn line_of(path: Str?, text: [u8], one: Match) -> TextLine? {
  TextLine { path: try path, number: excerpts.line_number(text, one.span.start) }
}

fn Decider.settle_one<E>(
  self,
  edit changer: Changer,
  one: Match,
  line: TextLine?,
  edit fitted: Set<Decision>,
  judge: fn(Match) -> Verdict? fails E,
) -> Outcome {
  claim changer.text == old changer.text
  claim if succeeds { @allows(changer.text, one, line, result) }

  if one.verdict is :kept { return Outcome { found: one } }
  term = sheet.term(changer.text, one.span)
  decision = @decisions.choose(term, one.verdict, line, edit fitted)
    else return Outcome { found: one }
  if decision.verb is :leave or one.verdict.is_replaced {
    return Outcome { found: one, verb: decision.verb }
  }

  changes = changer.changes_for(one) catch _ {
    fail BadLine { number: decision.line_number, problem: :word_count }
  }

  if changes.is_empty() { return Outcome { found: one } }
  verdict = reason_to_spare(one, changes, judge)
    else return Outcome { found: one, verb: :change, changes }

  // The match now has another reason, which another line may settle.
  spared = Match { ..one, verdict }
  verb = @decisions.choose(term, verdict, line, edit fitted)?.verb
  Outcome { found: spared, verb, changes: if verb == :change { changes } else { [] } }
}

// Returns an outcome for each match, and adds each decision that covers one to `fitted`. `path` is
// the text's in the project, and is none for a name.
pub fn Decider.settle<E>(
  self,
  path: Str?,
  text: [u8],
  found: [Match],
  edit fitted: Set<Decision>,
  judge: fn(Match) -> Verdict? fails E,
) -> List<Outcome> {
  proved require matches.are_in_order(text, found)
  claim if succeeds { outcomes.are_in_order(text, result) }
  claim if succeeds {
    result.size == found.size
      and every i, one in found { @allows(text, one, line_of(path, text, one), result[i]) }
  }

  if @decisions.is_empty() { return found.map(one => Outcome { found: one }) }
  var settled = List<Outcome>(), counter = LineCounter(text), changer = Changer(@renamer, text)
  for done, one in found {
    invariant counter.text == text and changer.text == text and settled.size == done
    invariant every i, earlier in found[..done] {
      @allows(text, earlier, line_of(path, text, earlier), settled[i])
    }

    line: TextLine? = if path is some(file) {
      TextLine { path: file, number: counter.number_at(one.span.start) }
    } else {
      none
    }

    settled.push(@settle_one(edit changer, one, line, edit fitted, judge))
  }

  outcomes.unsettle_clashes(edit settled)
  settled
}

// Settles the matches in an entry's name, or in one of the names of a link's target.
pub fn Decider.settle_name(
  self,
  name: [u8],
  found: [Match],
  edit fitted: Set<Decision>,
) -> List<Outcome> {
  proved require matches.are_in_order(name, found)
  claim if succeeds { outcomes.are_in_order(name, result) }

  @settle(none, name, found, edit fitted, _ => none)
}

// Returns what a file's name becomes in the copy. No decision about a name depends on where it is,
// so it comes out the same in every path and link.
pub fn Decider.decided_name(self, name: Str) -> Text {
  bytes = system.raw_name_bytes(name)
  var fitted = Set<Decision>()
  settled = @settle_name(bytes, @renamer.find(bytes), edit fitted)
  system.decode_file_name(outcomes.apply(bytes, settled))
}
