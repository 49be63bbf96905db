// Settles the matches that the maker's decisions name.
import system
import ./decisions { Decision, Decisions, TextLine }
import ./excerpts { LineCounter }
import ./matches { Match }
import ./outcomes { Outcome }
import ./renamer { Renamer }
import ./sheet

pub data Decider { renamer: Renamer, decisions: Decisions }

// Returns an outcome for each match, and adds each decision that covers one to `fitted`. `path` is
// the text's in the project, and is none for a name.
pub fn Decider.settle(
  self,
  path: Str?,
  text: [u8],
  found: [Match],
  edit fitted: Set<Decision>,
) -> List<Outcome> {
  proved require matches.are_in_order(text, found)
  claim outcomes.are_in_order(text, result)

  var settled = List<Outcome>(), counter = LineCounter(text)
  for one in found {
    if @decisions.is_empty() or one.verdict is :kept {
      settled.push(Outcome { found: one })
      continue
    }

    line: TextLine? = if path is some(file) {
      TextLine { path: file, number: counter.number_at(one.span.start) }
    } else {
      none
    }

    covering = @decisions.covering(sheet.term(text, one.span), one.verdict, line)
    fitted.extend(covering)
    verb = covering.first()?.verb
    settled.push(Outcome {
      found: one,
      verb: if verb == :change and not one.verdict.is_replaced { none } else { verb },
    })
  }

  settled
}

// No decision about a name depends on where it is, so it comes out the same in every path and link.
pub fn Decider.rename_file(self, name: Str) -> Text {
  bytes = system.raw_name_bytes(name)
  var fitted = Set<Decision>()
  settled = @settle(none, bytes, @renamer.find(bytes), edit fitted)
  system.decode_file_name(outcomes.apply(bytes, settled))
}
