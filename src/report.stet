// The list of uncertain matches. Each line starts with a place in the copy, as a compiler's does.
import ./broken_paths { BrokenPath }
import ./decisions { Decision }
import ./excerpts { LineCounter, excerpt, line_number, printable }
import ./outcomes { Outcome }
import ./plan { Move, Omission }
import ./sheet { Sheet }

pub type Report {
  lists_all: Bool,
  pub readonly lines: List<Text> = [],
  pub readonly sheet: Sheet?,         // of the listed matches, if the maker asked for it
  pub fitted: Set<Decision> = Set(),  // the decisions that have covered a match
  replaced_count: Int = 0,
  uncertain_count: Int = 0,
}
  // Nothing is ever taken off the list.
  claim every method { (old @lines).is_prefix_of(@lines) }

pub fn Report.new(lists_all: Bool, has_sheet: Bool = false) -> Report {
  Report { lists_all, sheet: if has_sheet { Sheet() } else { none } }
}

// Lists something about a whole entry, or about a line of the decisions.
pub fn Report.note(edit self, path: Str, message: Str) {
  @uncertain_count += 1
  @lines.push(printable("{path}: {message}"))
}

// `path` is the entry's in the project. The maker asked for this, so there's nothing to check.
pub fn Report.add_skipped(edit self, path: Str) {
  if @lists_all {
    @lines.push(printable("{path}: not copied: {Omission.skipped.reason}"))
  }
}

fn is_context(byte: u8) -> Bool {
  byte.is_letter() or byte.is_digit() or byte is '_' | '-' | '/' or byte >= 0x80
}

// Returns what a match becomes. Any other match between its words is shown as it was.
fn replacement(text: [u8], one: Outcome) -> Text {
  if one.changes.is_empty() { return one.found.replacement }
  var changed = List<u8>(), done = one.found.span.start
  for change in one.changes {
    changed.append(excerpts.both_ends(text[done..change.span.start]))
    changed.extend(change.replacement)
    done = change.span.end
  }

  changed.extend(text[done..one.found.span.end])
  excerpt(changed)
}

fn describe(text: [u8], one: Outcome) -> Text {
  found = one.found
  (before, after) = excerpts.context(text, found.span, is_context)
  was = "\"{before}{excerpt(found.span.of(text))}{after}\""
  if not one.is_replaced() { return "left {was}: {one.reason()}" }
  "changed {was} to \"{before}{replacement(text, one)}{after}\": {one.reason()}"
}

// `part` says where in the entry the match is.
fn line_for(path: Str, part: Str, text: [u8], one: Outcome) -> Text {
  printable("{path}:{part}: {describe(text, one)}")
}

fn Report.add_match(edit self, move: Move, part: Str, text: [u8], one: Outcome) {
  claim if one.is_uncertain() {
    @lines == old @lines + [line_for(move.new_path, part, text, one)]
  }

  if one.is_replaced() { @replaced_count += 1 }
  if one.is_uncertain() { @uncertain_count += 1 }
  if not one.is_uncertain() and not @lists_all { return }
  @lines.push(line_for(move.new_path, part, text, one))
  if one.verb is none and edit @sheet is some(rows) {
    rows.add(move.entry.path, part, text, one.found)
  }
}

// Adds the matches in a short text, such as the entry's name.
pub fn Report.add_part(edit self, move: Move, part: Str, text: [u8], found: [Outcome]) {
  claim every one in found {
    if one.is_uncertain() { @lines.has(line_for(move.new_path, part, text, one)) }
  }

  for each_match in found { @add_match(move, part, text, each_match) }
}

fn line_for_path(path: Str, part: Str, broken: BrokenPath) -> Text {
  reason = "this path won't reach the right place from the copy"
  printable("{path}:{part}: left \"{broken.written.utf8_lossy()}\": {reason}")
}

// Adds the matches and the broken paths in a file, in the order of its text. No replacement has a
// line break, so its lines keep their numbers.
pub fn Report.add_text(
  edit self,
  move: Move,
  text: [u8],
  found: [Outcome],
  broken: [BrokenPath] = [],
) {
  proved require outcomes.are_in_order(text, found)
  claim every one in found {
    if one.is_uncertain() {
      @lines.has(line_for(move.new_path, line_number(text, one.found.span.start), text, one))
    }
  }

  claim every one in broken {
    @lines.has(line_for_path(move.new_path, line_number(text, one.start), one))
  }

  var counter = LineCounter(text), matches_done: Size = 0, paths_done: Size = 0
  while matches_done < found.size or paths_done < broken.size {
    // What's done of each list has its line.
    invariant every one in found[..matches_done] {
      if one.is_uncertain() {
        @lines.has(line_for(move.new_path, line_number(text, one.found.span.start), text, one))
      }
    }

    invariant every one in broken[..paths_done] {
      @lines.has(line_for_path(move.new_path, line_number(text, one.start), one))
    }

    if broken.get(paths_done) is some(next)
        and next.start <= (found.get(matches_done)?.found.span.start else text.size) {
      @uncertain_count += 1
      @lines.push(line_for_path(move.new_path, counter.number_at(next.start), next))
      paths_done += 1
    } else {
      one = found[matches_done]
      @add_match(move, counter.number_at(one.found.span.start), text, one)
      matches_done += 1
    }
  }
}

pub fn Report.summary(self) -> Text {
  "{@replaced_count.with_noun("replacement", "replacements")}, {@uncertain_count.with_commas()} to check"
}
