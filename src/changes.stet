// The replacements that change a match which would have been left.
import ./matches { Match }
import ./names { Piece }
import ./parted
import ./renamer { Pair, Renamer }
import ./styles
import ./words { Span }

pub spec fn are_within(span: Span, changes: [Match]) -> Bool {
  every change in changes {
    span.start <= change.span.start and change.span.end <= span.end
  }
}

fn is_word_for_word(pair: Pair) -> Bool { pair.old_name.words.size == pair.new_name.words.size }

// Returns true if the name or an abbreviation has as many words as what it becomes.
pub fn can_change_parted(renamer: Renamer) -> Bool {
  is_word_for_word(renamer.full) or renamer.others.any(is_word_for_word)
}

// A parted name is to be changed to one with a different number of words.
pub data UnequalWords {}

data PairSearch { pair: read Pair, search: parted.Search }

pub type Changer { renamer: read Renamer, pub readonly text: [u8], searches: List<PairSearch> }

pub fn Changer.new(renamer: read Renamer, text: [u8]) -> Changer {
  searches = [PairSearch { pair: renamer.full, search: parted.Search(renamer.full.old_name, text) }]
    + renamer.others.map(pair => PairSearch { pair, search: parted.Search(pair.old_name, text) })
  Changer { renamer, text, searches }
}

fn word_changes(pair: Pair, text: [u8], spans: [Span]) -> List<Match> {
  claim if succeeds {
    every change in result { spans.has(change.span) }
  }

  if not is_word_for_word(pair) { fail UnequalWords {} }

  // A word's style depends on whether anything comes before it, but not on what does.
  pieces = List.filled_by(spans.size, index => Piece {
    text: spans[index].of(text).utf8_lossy(),
    separator: if index > 0 and spans[index - 1].end < spans[index].start { " " } else { "" },
    is_acronym: pair.old_name.is_acronym(pair.old_name.words[index]),
  })

  new_words = styles.word_for_word(pieces, pair.new_name)
  List.filled_by(spans.size, index => Match {
    span: spans[index],
    verdict: :certain,
    replacement: new_words[index],
  })
}

fn Changer.parted_changes(edit self, span: Span) -> List<Match> {
  claim @text == old @text
  claim if succeeds { are_within(span, result) }

  for edit one in @searches {
    if one.search.words_in(span) is some(spans) { return word_changes(one.pair, @text, spans) }
  }

  []
}

// Returns the replacements in order. There are none if nothing says what the match becomes.
pub fn Changer.changes_for(edit self, one: Match) -> List<Match> {
  claim @text == old @text
  claim if succeeds { are_within(one.span, result) }

  if one.verdict is :parted { return @parted_changes(one.span) }

  // A longer name's match takes in its other words too.
  spelled = @renamer.longest_at(@text, one.span.start) else panic("a match starts here")
  if spelled.span.end > one.span.end { panic("a match takes in the spelling at its start") }
  match spelled.verdict {
    :parted => @parted_changes(spelled.span)
    :clipped => []
    else => [Match { ..spelled, verdict: :certain }]
  }
}

// The replacements that have been agreed so far, and the ends of the matches that have to stay.
pub type Agreed { by_start: Map<Size, Match> = Map(), longest: Int = 0, pinned: Set<Int> = Set() }

pub fn Agreed.new() -> Agreed { Agreed {} }

pub fn Agreed.add(edit self, replaced: Match) {
  @longest = max(@longest, replaced.span.end - replaced.span.start)
  @by_start[replaced.span.start] = replaced
}

// Only its ends are held, since a match between a parted name's words is judged by itself.
pub fn Agreed.pin(edit self, span: Span) { @pinned.extend([span.start, span.end - 1]) }

fn Agreed.last_overlapping(self, span: Span) -> read Match? {
  for start in reverse max(span.start - @longest, 0)..span.end {
    if @by_start.get(start) is some(other) and other.span.end > span.start { return other }
  }

  none
}

// Returns the changes to the match at `span`, and agrees them. Returns none if they would alter
// what becomes of another match.
pub fn Agreed.fit_in(edit self, span: Span, changes: [Match]) -> List<Match>? {
  claim if are_within(span, changes) and result is some(agreed) { are_within(span, agreed) }

  var fitted = List<Match>(), added = List<Match>()
  for change in changes {
    for at in change.span.start..change.span.end {
      if @pinned.has(at) { return none }
    }

    other = @last_overlapping(change.span) else {
      fitted.push(change)
      added.push(change)
      continue
    }

    is_same = other.span == change.span and other.replacement == change.replacement
    if is_same or (other.span.start <= span.start and span.end <= other.span.end) {
      fitted.push(change)
      continue
    }

    // With --also folder=mod, the end of -DWAVE_FOLDER is replaced already.
    if other.span.start <= change.span.start or other.span.end != change.span.end { return none }
    front = Match {
      ..change,
      span: Span { start: change.span.start, end: other.span.start },
      replacement: try change.replacement.strip_suffix(other.replacement),
    }

    if @last_overlapping(front.span) is not none { return none }
    fitted.extend([front, other])
    added.push(front)
  }

  for change in added { @add(change) }
  fitted
}
