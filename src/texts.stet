// Works out what a text becomes, and what there is to say of it. It writes and lists nothing.
import ./atlas { Atlas }
import ./broken_paths { BrokenPath }
import ./decider { Decider }
import ./decisions { Decision }
import ./destinations { Viewpoint }
import ./encodings
import ./matches { Match }
import ./mentions
import ./numbers
import ./outcomes { Outcome }
import ./renamer { Renamer }

pub fn find_matches(renamer: Renamer, viewpoint: Viewpoint, text: [u8]) -> List<Match> {
  claim if succeeds {
    every one in result { matches.spares_longer_words(text, one) }
  }

  claim if succeeds { matches.are_in_order(text, result) }

  claim if succeeds {
    every one in result {
      not (one.verdict.is_replaced and numbers.may_be_number(text, one.span))
    }
  }

  // Paths and numbers lose no match, and the maker is told of each verdict that they change.
  spec found_by_name = renamer.find(text)
  claim if succeeds {
    result.size == found_by_name.size and every i, one in result {
      one == found_by_name[i]
        or (one.verdict.is_uncertain and one == Match { ..found_by_name[i], verdict: one.verdict })
    }
  }

  var found = renamer.find(text)
  for edit one in found {
    if one.verdict.is_replaced {
      one.verdict = mentions.judge(viewpoint, text, one) else one.verdict
    }

    if one.verdict.is_replaced and numbers.may_be_number(text, one.span) { one.verdict = :number }
  }

  found
}

pub data Revision {
  found: List<Outcome>,
  broken: List<BrokenPath>,
  has_name_in_other_encoding: Bool,
}

// `path` is the text's in the project. Each decision that covers a match is added to `fitted`.
pub fn revise(
  decider: Decider,
  viewpoint: Viewpoint,
  edit atlas: Atlas,
  path: Str,
  text: [u8],
  edit fitted: Set<Decision>,
) -> Revision {
  claim if succeeds { outcomes.are_in_order(text, result.found) }

  found = decider.settle(
    path,
    text,
    find_matches(decider.renamer, viewpoint, text),
    edit fitted,
    one => mentions.judge(viewpoint, text, one),
  )

  Revision {
    found,
    broken: broken_paths.find(edit atlas, viewpoint.folder, text, found),
    has_name_in_other_encoding: text.utf8() is none
      and encodings.has_name(decider.renamer.old_name(), text),
  }
}
