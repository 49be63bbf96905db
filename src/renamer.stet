// Finds the old name in a text, and decides which matches are real.
import system
import unicode
import ./abbreviations
import ./encoded
import ./longer_names { LongerNames, ReasonToLeave }
import ./matches { Match, Verdict }
import ./names { Name, Spelling }
import ./occurrences { is_parted_at, spelling_end }
import ./parted
import ./styles
import ./words { Span }

// A form of the old name, and what it becomes.
pub data Pair { old_name: Name, new_name: Name }

pub type Renamer {
  pub readonly full: Pair,
  pub readonly others: List<Pair>,  // the abbreviations that the maker gave
  initials: Pair?,
  phrases: List<Name>,  // the old names and abbreviations that have several words
  longer_names: LongerNames,
  can_start: [Bool; 256],  // by a match's first byte, so that most of a text is passed over quickly
}
  claim every pair in [@full] + @others {
    every byte: u8 {
      if names.may_start(pair.old_name.words[0].letters[0], byte) { @can_start[byte] }
    }
  }

  claim every pair in [@full] + @others {
    pair.old_name.words.size == 1 or @phrases.has(pair.old_name)
  }

  claim every name in @phrases {
    any pair in [@full] + @others { pair.old_name == name }
  }

// The name and the abbreviations that the maker gave.
pub spec fn Renamer.pairs(self) -> [Pair] { [@full] + @others }

pub spec fn Renamer.keeps_a_name(self) -> Bool { @longer_names.has_kept_name() }

// No spelling of an old name that starts before `limit` is missed, even inside a longer word.
pub spec fn Renamer.misses_no_spelling(self, text: [u8], found: [Match], limit: Int) -> Bool {
  every pair in @pairs() {
    every start in 0..limit {
      if spelling_end(text, start, pair.old_name.words, 0) is some(end) {
        any one in found { matches.deals_with(one, start, end) }
      }
    }
  }
}

// Nor is an old name whose words are parted by punctuation, escapes or tags.
pub spec fn Renamer.misses_no_parted_name(self, text: [u8], found: [Match], limit: Int) -> Bool {
  every pair in @pairs() {
    every start in 0..limit {
      if pair.old_name.words.size > 1 and is_parted_at(text, start, pair.old_name.words) {
        any one in found { matches.deals_with(one, start, start + 1) }
      }
    }
  }
}

fn initials_of(full: Pair) -> Pair? {
  old_name = try abbreviations.initials(full.old_name)
  new_name = abbreviations.initials(full.new_name) else full.new_name
  if old_name.key() == new_name.key() { none } else { Pair { old_name, new_name } }
}

pub fn Renamer.new(full: Pair, others: List<Pair> = []) -> Renamer {
  claim result.pairs() == [full] + others and not result.keeps_a_name()

  old_names = ([full] + others).map(pair => pair.old_name)
  var can_start = [false; 256]
  for byte in 0..256 {
    invariant every done in 0..byte {
      every name in old_names {
        if names.may_start(name.words[0].letters[0], u8(done)) { can_start[done] }
      }
    }

    can_start[byte] = old_names.any(name => names.may_start(name.words[0].letters[0], u8(byte)))
  }

  var renamer = Renamer {
    full,
    others,
    initials: initials_of(full),
    phrases: old_names.filter(name => name.words.size > 1),
    longer_names: LongerNames(),
    can_start,
  }

  renamer.learn(full.new_name.words.map(word => word.typed).join(" "), :already_new)
  renamer
}

// Leaves every spelling of this name alone.
pub fn Renamer.keep(edit self, name: Name) { @longer_names.add(name, :kept) }

// Leaves every spelling of something else's name alone, if it's the old name with more words.
pub fn Renamer.learn(edit self, other: Str, verdict: ReasonToLeave) {
  claim @pairs() == (old self).pairs()
  claim if verdict is not :kept { @keeps_a_name() == (old self).keeps_a_name() }

  joined = unicode.nfc(other)  // as the full name's accents are
  has_old_name = words.split(joined)
    .any(word => @full.match_at(joined, word.start, judge)?.verdict.is_replaced == true)
  if has_old_name and names.parse(joined) is some(name) and name.key() != @full.old_name.key() {
    @longer_names.add(name, verdict)
  }
}

// Returns none if the letters are no match at all, as "ring s" in "during summer" isn't for Rings.
fn judge(text: [u8], spelling: Spelling) -> Verdict? {
  if not spelling.span.is_whole(text) {
    return if spelling.fit is :doubtful { none } else { :buried }
  }

  // These digits are a space's, though a name may end in the number 20.
  if text[..spelling.span.end].ends_with("%20") { return :buried }

  match spelling.fit {
    :exact => :certain
    :likely => :odd_separator
    :doubtful => :parted
  }
}

// The replacement is the new name, in the style of the old one's spelling at that place.
spec fn Pair.has_styled(self, text: [u8], found: Match) -> Bool {
  @old_name.spelling_at(text, found.span.start) is some(spelling)
    and found.span == spelling.span
    and spelling.pieces.size > 0
    and found.replacement == styles.respell(spelling.pieces, @new_name)
}

spec fn Renamer.has_styled(self, text: [u8], found: Match) -> Bool {
  @initials?.has_styled(text, found) == true
    or any pair in @pairs() { pair.has_styled(text, found) }
}

fn Pair.match_at(self, text: [u8], at: Size, judge_by: fn([u8], Spelling) -> Verdict?) -> Match? {
  claim if result is some(one) { @has_styled(text, one) }

  spelling = try @old_name.spelling_at(text, at)
  verdict = try judge_by(text, spelling)
  Match { span: spelling.span, verdict, replacement: styles.respell(spelling.pieces, @new_name) }
}

// The first wins a tie.
fn longer(take first: Match?, take second: Match?) -> Match? {
  if (second?.span.end else 0) > (first?.span.end else 0) { second } else { first }
}

spec fn starts_at(text: [u8], at: Int, found: Match) -> Bool {
  at == found.span.start < found.span.end <= text.size
}

spec fn Pair.is_covered(self, text: [u8], at: Int, found: Match?) -> Bool {
  if spelling_end(text, at, @old_name.words, 0) is some(end) {
    found is some(one) and end <= one.span.end
  } else {
    true
  }
}

// A compiler's -D runs into the initials that it defines, as in -DWF_REV. They're buried if they
// would be replaced without it.
fn Renamer.defined_initials_at(self, initials: Pair, text: [u8], at: Size) -> Match? {
  if not text[..at].ends_with("-D") { return none }
  alone = try initials.match_at(text[at..], 0, abbreviations.judge_initials)
  if not alone.verdict.is_replaced or @longer_names.covering(text[at..], alone.span) is not none {
    return none
  }

  initials.match_at(text, at, (_, _) => :buried)
}

// Returns the match that starts at `at`, before any longer name or encoded data is looked for
// around it.
pub fn Renamer.longest_at(self, text: [u8], at: Size) -> Match? {
  claim if result is some(one) {
    matches.spares_longer_words(text, one) and starts_at(text, at, one)
  }

  claim every pair in @pairs() { pair.is_covered(text, at, result) }
  claim every pair in @pairs() {
    if pair.old_name.is_spelled_whole(text, at) { result is not none }
  }

  claim result?.verdict != :kept
  claim if result is some(one) and one.verdict.is_replaced { @has_styled(text, one) }

  var best = @full.match_at(text, at, judge)
  for done, pair in @others {
    invariant if best is some(one) { @has_styled(text, one) }
    invariant @full.is_covered(text, at, best)
    invariant every earlier in @others[..done] { earlier.is_covered(text, at, best) }
    invariant every earlier in [@full] + @others[..done] {
      if earlier.old_name.is_spelled_whole(text, at) { best is not none }
    }

    best = longer(best, pair.match_at(text, at, judge))
  }

  if @initials is some(pair) {
    initials = pair.match_at(text, at, abbreviations.judge_initials)
    best = longer(best, initials else @defined_initials_at(pair, text, at))
  }

  clipping = abbreviations.clipping_at(@full.old_name, text, at)
  longer(best, clipping.map(span => Match { span, verdict: :clipped, replacement: "" }))
}

// Returns the match that starts at `at`, once the longer names and the encoded data around it are
// taken into account. `ascii85` has where the text is in ASCII85, from `encoded.ascii85_runs`.
fn Renamer.match_at(self, text: [u8], ascii85: [Span], at: Size) -> Match? {
  claim if result is some(one) {
    matches.spares_longer_words(text, one) and starts_at(text, at, one)
  }

  claim every pair in @pairs() { pair.is_covered(text, at, result) }
  claim every pair in @pairs() {
    if pair.old_name.is_spelled_whole(text, at) { result is not none }
  }

  claim if result?.verdict == :kept { @keeps_a_name() }
  claim if result is some(one) and one.verdict.is_replaced {
    @has_styled(text, one) and not encoded.is_chance_match(text, ascii85, one.span)
  }

  found = try @longest_at(text, at)
  if @longer_names.covering(text, found.span) is some(cover) {
    return Match {
      span: Span { start: at, end: cover.end },
      verdict: cover.verdict,
      replacement: "",
    }
  }

  if found.verdict.is_replaced and encoded.is_chance_match(text, ascii85, found.span) {
    return Match { ..found, verdict: :encoded }
  }

  is_in_doubt = found.verdict is :certain and @longer_names.may_cover(text, found.span)
  if is_in_doubt { Match { ..found, verdict: :maybe_longer } } else { found }
}

// Returns a match for a name whose words are parted in a way that no spelling allows for.
fn Renamer.parted_at(self, edit search: parted.Search, text: [u8], at: Size) -> Match? {
  proved require search.text == text
  claim search.text == text and identical(search.name, old search.name)
  claim if is_parted_at(text, at, search.name.words) {
    result is not none or search.name.is_spelled_whole(text, at)
  }

  claim if result is some(one) { not one.verdict.is_replaced and starts_at(text, at, one) }
  claim if result?.verdict == :kept { @keeps_a_name() }

  span = try search.span_at(at)
  if search.name.is_spelled_whole(text, at) { return none }

  // After an escape, a usual spelling is buried, and stays on the list as any buried match does.
  is_buried = search.name.spelling_at(text, at)?.fit is some(:exact | :likely)
  if not is_buried
      and @longer_names.covering(text, span, search.name.key()) is some(cover)
      and cover.verdict is :kept {
    return Match { span: Span { start: at, end: cover.end }, verdict: :kept, replacement: "" }
  }

  Match { span, verdict: :parted, replacement: "" }
}

// Returns the matches in order. One that's left alone may overlap the next, so it can't hide it.
pub fn Renamer.find(self, text: [u8]) -> List<Match> {
  claim every one in result { matches.spares_longer_words(text, one) }
  claim matches.are_in_order(text, result)
  claim @misses_no_spelling(text, result, text.size)
  claim @misses_no_parted_name(text, result, text.size)
  claim every one in result {
    one.verdict.is_replaced or one.verdict.is_uncertain or @keeps_a_name()
  }

  // What's replaced is what `match_at` chose, and only a replacement hides another of its matches.
  // It knows nothing of parted names, so listing one changes no byte and hides nothing.
  spec runs = encoded.ascii85_runs(text)
  claim every one in result {
    if one.verdict.is_replaced { @match_at(text, runs, one.span.start) == one }
  }

  claim every start in 0..text.size {
    if @can_start[text[start]] and @match_at(text, runs, start) is some(one) {
      any other in result { other == one or matches.replaces(other, start) }
    }
  }

  ascii85 = encoded.ascii85_runs(text)
  var searches = @phrases.map(name => parted.Search(name, text))
  var found = List<Match>(), at: Size = 0
  while at < text.size {
    // The claims hold of the text up to `at`. Without these, the proof needs the longer search.
    invariant matches.are_in_order(text, found)
    invariant at <= text.size and @misses_no_spelling(text, found, at)
    invariant every one in found {
      if one.verdict.is_replaced { @match_at(text, ascii85, one.span.start) == one }
    }

    invariant every start in 0..at {
      if @can_start[text[start]] and @match_at(text, ascii85, start) is some(one) {
        any other in found { other == one or matches.replaces(other, start) }
      }
    }

    if not @can_start[text[at]] {
      prove every pair in @pairs() { spelling_end(text, at, pair.old_name.words, 0) is none } by {
        names.first_byte_may_start(text, at, pair.old_name.words[0])
      }

      prove every pair in @pairs() { not is_parted_at(text, at, pair.old_name.words) }

      at += 1
      continue
    }

    // A parted name doesn't compete with a shorter match at its start. Both are returned.
    spelled = @match_at(text, ascii85, at)
    var reach = spelled?.span.end else at
    for done, edit search in searches {
      invariant @misses_no_parted_name(text, found, at)
      invariant every name in @phrases[..done] {
        if is_parted_at(text, at, name.words) { reach > at }
      }

      invariant reach == at
        or spelled is not none
        or any one in found { matches.deals_with(one, at, at + 1) }
      invariant reach >= (spelled?.span.end else at)
      invariant every one in found { matches.comes_before(one, at) }
      invariant @misses_no_spelling(text, found, at)

      if @parted_at(edit search, text, at) is some(one) and one.span.end > reach {
        reach = one.span.end
        found.push(one)
      }
    }

    at += 1
    if take spelled is some(next) {
      if next.verdict.is_replaced { at = next.span.end }
      found.push(next)
    }
  }

  found
}

// Returns what a file's name becomes if nothing is decided about it.
pub fn Renamer.undecided_name(self, name: Str) -> Text {
  bytes = system.raw_name_bytes(name)
  system.decode_file_name(matches.apply(bytes, @find(bytes)))
}

pub fn Renamer.old_name(self) -> read Name { @full.old_name }

// Returns true if the full name is anywhere in some data, where word boundaries mean nothing.
pub fn Renamer.appears_in(self, data: [u8]) -> Bool {
  for form in @full.old_name.forms() {
    for at, byte in data {
      if @can_start[byte]
          and names.may_start(form.words[0].letters[0], byte)
          and form.spelling_at(data, at)?.fit == :exact {
        return true
      }
    }
  }

  false
}
