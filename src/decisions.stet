// What the maker decided in an edited sheet, and which of its lines cover a match.
import system
import ./matches { Verdict }
import ./sheet { Line, Misreading, Verb }

pub table Problem | message: Str {
  other_form      | `expected [PLACE: ]leave or change "TERM": REASON`
  unknown_reason  | "no match can have this reason"
  opposite        | "an earlier line has the opposite verb for this place, term and reason"
  shared_part     | "a shared part's name can't be changed"
  clipped         | "a short form can't be changed, but --also can say what it becomes"
  word_count      | "a parted name can't be changed to one with a different number of words"
}

pub data BadLine { number: Int, problem: Problem }

// A line that repeats an earlier one is the same decision, which has the first one's number.
pub data Decision { verb: Verb, line_number: Int }

// The place of a line that has none, and that of the project's top.
const anywhere = ""
const top = "."

pub type Decisions {
  by_term: Map<(Text, Verdict), Map<Text, Decision>> = Map(),  // and then by place
  by_line: Map<Int, Decision> = Map(),
}
  claim every key, by_place in @by_term {
    every _, decision in by_place { key.1 is not :shared_part or decision.verb is :leave }
  }

pub fn Decisions.new() -> Decisions { Decisions {} }

pub fn Decisions.is_empty(self) -> Bool { @by_term.is_empty() }

fn plain_place(written: Str) -> Text {
  if written.starts_with("/") { return written }
  path = written.split('/').filter(name => name is not "" | ".").join("/")
  if path.is_empty() { top } else { path }
}

table obstacle(verb: Verb, verdict: Verdict, can_change_parted: Bool) -> Problem? {
  :change | :shared_part | _     => :shared_part
  :change | :clipped     | _     => :clipped
  :change | :parted      | false => :word_count
  _       | _            | _     => none
}

fn Decisions.add(edit self, line: Line, line_number: Int) {
  proved require line.verdict is not :shared_part or line.verb is :leave

  place = if line.place is some(written) { plain_place(written) } else { anywhere }
  first: Decision = @by_term
    .get_or_insert((line.term, line.verdict), Map())
    .get_or_insert(place, Decision { verb: line.verb, line_number })
  if first.verb != line.verb { fail BadLine { number: line_number, problem: :opposite } }
  @by_line[line_number] = first
}

// `can_change_parted` is false if no form of the old name has as many words as what it becomes.
pub fn parse(file: [u8], can_change_parted: Bool) -> Decisions {
  var decisions = Decisions()

  // A place may have a name that isn't UTF-8.
  text = system.decode_file_name(file)
  for index, untrimmed in text.trim_prefix("\u{feff}").lines() {
    (written, number) = (untrimmed.trim(), index + 1)
    if written.is_empty() or written.starts_with("#") { continue }
    line = sheet.read_line(written) catch e {
      fail BadLine { number, problem: if e is :other_form { :other_form } else { :unknown_reason } }
    }

    if obstacle(line.verb, line.verdict, can_change_parted) is some(problem) {
      fail BadLine { number, problem }
    }

    decisions.add(line, number)
  }

  decisions
}

// A line of a text, by the file's path in the project.
pub data TextLine { path: Str, number: Text }

// Returns the decisions for a match, with the narrowest first. One in a name or a link's target is
// on no line.
pub fn Decisions.covering(self, term: Str, verdict: Verdict, line: TextLine?) -> List<Decision> {
  claim if @is_empty() { result.is_empty() }
  claim if verdict is :shared_part {
    every decision in result { decision.verb is :leave }
  }

  by_place = @by_term.get((term, verdict)) else return []
  var found = List<Decision>()
  if line is some(at) {
    if by_place.get("{at.path}:{at.number}") is some(decision) { found.push(decision) }
    var path = at.path
    loop {
      if by_place.get(path) is some(decision) { found.push(decision) }
      (folder, some(_)) = path.cut_last('/') else break
      path = folder
    }

    if by_place.get(top) is some(decision) { found.push(decision) }
  }

  if by_place.get(anywhere) is some(decision) { found.push(decision) }
  found
}

// Returns the decision that wins for a match, and adds all that cover it to `fitted`.
pub fn Decisions.choose(
  self,
  term: Str,
  verdict: Verdict,
  line: TextLine?,
  edit fitted: Set<Decision>,
) -> Decision? {
  claim result == @covering(term, verdict, line).first()

  found = @covering(term, verdict, line)
  fitted.extend(found)
  found.first()
}

// Returns the numbers of the lines whose decisions aren't among those that fitted a match.
pub fn Decisions.unused_lines(self, fitted: Set<Decision>) -> List<Int> {
  @by_line.filter_map((number, decision) => if fitted.has(decision) { none } else { number })
}
