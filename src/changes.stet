// The replacements that change a match which would have been left.
import ./matches { Match }
import ./renamer { Renamer }
import ./words { Span }

pub type Changer { renamer: read Renamer, pub readonly text: [u8] }

pub fn Changer.new(renamer: read Renamer, text: [u8]) -> Changer { Changer { renamer, text } }

// Returns the replacements in order. There are none if nothing says what the match becomes.
pub fn Changer.changes_for(edit self, one: Match) -> List<Match> {
  // A longer name's match takes in its other words too.
  spelled = @renamer.longest_at(@text, one.span.start) else return []
  if one.verdict is :scattered or spelled.verdict is :scattered | :clipped { return [] }
  [Match { ..spelled, verdict: :certain }]
}

// The replacements that have been agreed so far, and the ends of the matches that have to stay.
pub type Agreed { by_start: Map<Size, Match> = Map(), longest: Int = 0, pinned: Set<Int> = Set() }

pub fn Agreed.new() -> Agreed { Agreed {} }

pub fn Agreed.add(edit self, replaced: Match) {
  @longest = max(@longest, replaced.span.end - replaced.span.start)
  @by_start[replaced.span.start] = replaced
}

// Only its ends are held, since a match between a parted name's words is judged by itself.
pub fn Agreed.pin(edit self, span: Span) { @pinned.extend([span.start, span.end - 1]) }

fn Agreed.last_overlapping(self, span: Span) -> read Match? {
  for start in reverse max(span.start - @longest, 0)..span.end {
    if @by_start.get(start) is some(other) and other.span.end > span.start { return other }
  }

  none
}

// Returns the changes to the match at `span`, and agrees them. Returns none if they would alter
// what becomes of another match.
pub fn Agreed.fit_in(edit self, span: Span, changes: [Match]) -> List<Match>? {
  var fitted = List<Match>(), added = List<Match>()
  for change in changes {
    for at in change.span.start..change.span.end {
      if @pinned.has(at) { return none }
    }

    other = @last_overlapping(change.span) else {
      fitted.push(change)
      added.push(change)
      continue
    }

    is_same = other.span == change.span and other.replacement == change.replacement
    if is_same or (other.span.start <= span.start and span.end <= other.span.end) {
      fitted.push(change)
      continue
    }

    // With --also folder=mod, the end of -DWAVE_FOLDER is replaced already.
    if other.span.start <= change.span.start or other.span.end != change.span.end { return none }
    front = Match {
      ..change,
      span: Span { start: change.span.start, end: other.span.start },
      replacement: try change.replacement.strip_suffix(other.replacement),
    }

    if @last_overlapping(front.span) is not none { return none }
    fitted.extend([front, other])
    added.push(front)
  }

  for change in added { @add(change) }
  fitted
}
