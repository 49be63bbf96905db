// Finds a name whose words are parted by punctuation, escapes or markup, as in Wave<br>Folder.
import ./names { Name, Word }
import ./occurrences { words_follow, words_start_at }
import ./words { Span }

// A place between two of the name's words. It's in a tag if a < has come, and no > since.
data Cursor { at: Size, is_in_tag: Bool }

// A byte that isn't UTF-8 is taken for Latin-1, which has its letters from 0xc0 up.
fn is_letter_or_digit(text: [u8], at: Size) -> Bool {
  (char, _) = text.decode_char(at) else return text[at] >= 0xc0
  words.kind_of(char) is not :gap | :attached
}

// The escape that `at` is the body of, or the # before that body, ends here.
spec fn open_escape_end(text: [u8], at: Int) -> Int? {
  is_numeric = text.get(at - 2) == '&' and text.get(at - 1) == '#'
  occurrences.escape_end(text, if is_numeric { at - 2 } else { at - 1 })
}

// The words from `index` on follow this place, or the escape or the tag that it's in.
spec fn Cursor.leads_to(self, text: [u8], name: [Word], index: Int) -> Bool {
  words_follow(text, @at, name, index)
    or (open_escape_end(text, @at) is some(end) and words_follow(text, end, name, index))
    or (@is_in_tag
      and occurrences.tag_end(text, @at) is some(after)
      and words_follow(text, after, name, index))
}

fn next_word(text: [u8], from: Cursor) -> Cursor {
  claim from.at <= result.at
  claim occurrences.punctuation_size(text, result.at) is none
  claim every name: Name {
    every index: Size {
      if from.leads_to(text, name.words, index) { result.leads_to(text, name.words, index) }
    }
  }

  var at = from.at, is_in_tag = from.is_in_tag
  while at < text.size and not is_letter_or_digit(text, at) {
    invariant every name: Name {
      every index: Size {
        if from.leads_to(text, name.words, index) {
          Cursor { at, is_in_tag }.leads_to(text, name.words, index)
        }
      }
    }

    if text[at] is '<' | '>' { is_in_tag = text[at] == '<' }
    at = words.char_end(text, at)
  }

  Cursor { at, is_in_tag }
}

const digits = ascii_set("0123456789")
const hex_digits = ascii_set("0123456789abcdefABCDEF")
const letters_and_digits = ascii_set_where(byte => byte.is_letter() or byte.is_digit())

// Returns where the word at `at` ends, if it's the body of an escape or a character reference.
fn escape_end(text: [u8], at: Size) -> Size? {
  claim if result is some(end) {
    at < end <= text.size and every i in at..end { text[i] != '>' }
  }

  claim if open_escape_end(text, at) is some(end) and text[at] != '#' { result == end }

  (before, first) = (text[..at], try text.get(at))
  if before.ends_with(`\`) and first is 'n' | 'r' | 't' { return at + 1 }
  if before.ends_with("%") and text[at..].starts_with("20") { return at + 2 }
  end = if before.ends_with("&#") {
    if first is 'x' | 'X' { text.skip(at + 1, hex_digits) } else { text.skip(at, digits) }
  } else if before.ends_with("&") and first.is_letter() {
    text.skip(at, letters_and_digits)
  } else {
    return none
  }

  if text.get(end) == ';' { end + 1 } else { none }
}

// Returns where the next word starts that's no part of an escape or a tag.
pub fn gap_end(text: [u8], start: Size) -> Size {
  var from = Cursor { at: start, is_in_tag: false }
  loop {
    word = next_word(text, from)
    if escape_end(text, word.at) is some(at) {
      from = Cursor { ..word, at }
    } else if word.is_in_tag and text[word.at..].find('>') is some(close) {
      from = Cursor { at: word.at + close + 1, is_in_tag: false }
    } else {
      return word.at
    }
  }
}

// A search for one name in one text. In a drawing, thousands of matches may begin in one run of
// tags, so it remembers what it has read.
pub type Search {
  pub readonly name: read Name,
  pub readonly text: [u8],
  endings: Map<(Size, Cursor), Ending?> = Map(),  // by the index of the word that's wanted next
  before_close: Span? = none,                     // a stretch with no >, up to one or to the end
}
  claim every key, ending in @endings {
    if ending is some(found) { key.1.at <= found.word_start < found.end <= @text.size }
  }

  // It never remembers that there's no match where there is one.
  claim every key, ending in @endings {
    if key.1.leads_to(@text, @name.words, key.0) { ending is not none }
  }

  claim if @before_close is some(known) {
    known.end <= @text.size
      and (known.end == @text.size or @text[known.end] == '>')
      and every i in known.start..known.end { @text[i] != '>' }
  }

// Where a match's next word starts, and where the match ends. It's tentative if it takes a word of
// an escape or a tag for the name's.
data Ending { word_start: Size, end: Size, is_tentative: Bool }

pub fn Search.new(name: read Name, text: [u8]) -> Search { Search { name, text } }

fn Search.tag_end(edit self, at: Size) -> Size? {
  claim result == occurrences.tag_end(@text, at)

  stretch = if @before_close is some(known) and known.start <= at <= known.end {
    known
  } else {
    Span { start: at, end: at + @text[at..].find_or_end('>') }
  }

  @before_close = stretch
  if stretch.end < @text.size { stretch.end + 1 } else { none }
}

// Returns the place after the escape or the tag that a word is part of.
fn Search.skip_markup(edit self, word: Cursor) -> Cursor? {
  proved require occurrences.punctuation_size(@text, word.at) is none
  claim every index: Size {
    if word.leads_to(@text, @name.words, index) {
      words_start_at(@text, word.at, @name.words, index)
        or (result is some(next) and next.leads_to(@text, @name.words, index))
    }
  }

  if escape_end(@text, word.at) is some(at) { return Cursor { ..word, at } }
  if not word.is_in_tag { return none }
  Cursor { at: try @tag_end(word.at), is_in_tag: false }
}

// Returns where the name ends, if its word number `index` starts at `at` and the rest follow.
fn Search.end_from(edit self, at: Size, index: Size) -> Size? {
  claim @text == old @text and identical(@name, old @name)
  claim if result is some(end) { at < end <= @text.size }
  claim if words_start_at(@text, at, @name.words, index) { result is not none }

  end = try @name.words[index].end_at(@text, at)
  if index + 1 == @name.words.size {
    return if words.is_boundary(@text, end) { end } else { none }
  }

  // An accent makes it another word.
  if @text.decode_char(end) is some((char, _)) and words.kind_of(char) is :attached { return none }
  @ending_after_gap(end, index + 1)?.end
}

spec fn cursor_at(passed: [(Cursor, Size)], last: Cursor, index: Int) -> Cursor {
  passed.get(index)?.0 else last
}

// The word after the whole gap is preferred, as in "Filter &amp; Amp". Failing that, it may be the
// first that only looked like markup, as in Wave<Folder> or wave&folder;.
fn Search.ending_after_gap(edit self, start: Size, index: Size) -> Ending? {
  claim @text == old @text and identical(@name, old @name)
  claim if result is some(found) { start <= found.word_start < found.end <= @text.size }
  claim if words_follow(@text, start, @name.words, index) { result is not none }

  var passed = List<(Cursor, Size)>(), from = Cursor { at: start, is_in_tag: false }
  var ending: Ending? = none
  loop {
    invariant start <= from.at and ending is none
    invariant cursor_at(passed, from, 0) == Cursor { at: start, is_in_tag: false }
    invariant every i, step in passed {
      if step.0.leads_to(@text, @name.words, index) {
        words_start_at(@text, step.1, @name.words, index)
          or cursor_at(passed, from, i + 1).leads_to(@text, @name.words, index)
      }
    }

    invariant every step in passed { start <= step.0.at <= step.1 <= from.at }
    invariant every i, step in passed {
      every earlier in passed[..i] { earlier.0.at <= step.0.at }
    }

    if @endings.get((index, from)) is some(known) {
      ending = known
      break
    }

    word = next_word(@text, from)
    next = @skip_markup(word) else {
      ending = @end_from(word.at, index)
        .map(end => Ending { word_start: word.at, end, is_tentative: false })
      if not passed.is_empty() { @endings[(index, from)] = ending }
      break
    }

    passed.push((from, word.at))
    from = next
  }

  for done, (cursor, word_start) in reverse passed {
    invariant if cursor_at(passed, from, done).leads_to(@text, @name.words, index) {
      ending is not none
    }

    invariant if ending is some(found) {
      start <= found.word_start < found.end <= @text.size
        and every step in passed[..done] { step.0.at <= found.word_start }
    }

    if ending?.is_tentative != false and @end_from(word_start, index) is some(end) {
      ending = Ending { word_start, end, is_tentative: true }
    }

    @endings[(index, cursor)] = ending
  }

  ending
}

// Returns the name's words that begin at `start`, if both their ends are word boundaries. They may
// also begin straight after an escape.
pub fn Search.span_at(edit self, start: Size) -> Span? {
  claim if occurrences.is_parted_at(@text, start, @name.words) { result is not none }

  end = try @end_from(start, 0)
  is_after_escape = @text.get(start - 2) == '\\' and escape_end(@text, start - 1) == start
  if words.is_boundary(@text, start) or is_after_escape { Span { start, end } } else { none }
}

// Returns where each of the name's words is, if they're what fills the span.
pub fn Search.words_in(edit self, span: Span) -> List<Span>? {
  claim if result is some(spans) {
    every word in spans { span.start <= word.start and word.end <= span.end }
  }

  var spans = List<Span>(), at = span.start
  for index in 0..@name.words.size {
    invariant span.start <= at
      and every word in spans { span.start <= word.start and word.end <= at }

    start = if index == 0 { at } else { (try @ending_after_gap(at, index)).word_start }
    at = try @name.words[index].end_at(@text, start)
    spans.push(Span { start, end: at })
  }

  if at == span.end { spans } else { none }
}
