// Names that contain the old one but belong to something else, such as Wave Folder Pro.
import ./matches { Verdict }
import ./names { Name }
import ./parted
import ./words { Span }

pub type ReasonToLeave = Verdict where not it.is_replaced

// What comes after so many of a name's letters.
data Gap { letter_count: Size, text: List<u8> }

data LongerName { verdict: ReasonToLeave, typed_gaps: List<Gap> = [] }

// Each name is held by its bare letters, so that it's found in any spelling.
pub type LongerNames { by_key: Map<List<Char>, LongerName> = Map(), most_letters: Size = 0 }

pub fn LongerNames.new() -> LongerNames { LongerNames {} }

pub fn LongerNames.add(edit self, name: Name, verdict: ReasonToLeave) {
  claim if verdict is not :kept { @has_kept_name() == (old self).has_kept_name() }

  for form in name.forms() { @add_form(form, verdict) }
}

fn LongerNames.add_form(edit self, name: Name, verdict: ReasonToLeave) {
  claim if verdict is not :kept { @has_kept_name() == (old self).has_kept_name() }

  key = name.key()
  @most_letters = max(@most_letters, key.size)
  edit known = @by_key.get_or_insert(key, LongerName { verdict })
  var letter_count: Size = 0
  for word in name.words {
    known.typed_gaps.push_unique(Gap { letter_count, text: word.gap_before.bytes })
    letter_count += word.letters.size
  }
}

pub spec fn LongerNames.has_kept_name(self) -> Bool {
  any _, known in @by_key { known.verdict is :kept }
}

pub data Cover { end: Size, verdict: ReasonToLeave }

// What may come between a longer name's words, besides a usual separator or a dot.
pub type Parting = as_typed | punctuation | markup

// Markup is followed no further than this, so that a long run of tags isn't read for each match.
const longest_markup = 256

fn Parting.gap_end(self, text: [u8], start: Size) -> Size {
  if self is :markup {
    return parted.gap_end(text.first_items(start + longest_markup), start)
  }

  var at = start
  while at < text.size and words.kind_at(text, at) is :gap { at = words.char_end(text, at) }
  at
}

// Returns the shortest of these names that begins at `start` and reaches to the span's end.
fn LongerNames.starting_at(
  self,
  text: [u8],
  start: Size,
  span: Span,
  letters: [Char],
  parting: Parting,
) -> Cover? {
  claim if result is some(cover) { span.end <= cover.end <= text.size }
  claim if result?.verdict == :kept { @has_kept_name() }

  var key = List<Char>(), unusual_gaps = List<Gap>(), at = start
  while key.size < @most_letters {
    if at > start {
      gap_start = at
      at = if text.get(at) == '.' { at + 1 } else { names.separator_end(text, at) }
      if words.kind_at(text, at) is :gap {
        at = parting.gap_end(text, gap_start)
        if not span.start < gap_start < span.end {
          unusual_gaps.push(Gap { letter_count: key.size, text: text[gap_start..at] })
        }
      }
    }

    if at == span.start and not letters.is_empty() {
      key.extend(letters)
      at = span.end
    } else {
      if words.kind_at(text, at) is :gap { return none }
      (char, size) = try text.decode_char(at)
      key.push(names.fold(char))
      at += size
    }

    if at >= span.end
        and @by_key.get(key) is some(known)
        and words.is_boundary(text, at)
        and (parting is not :as_typed or unusual_gaps.all(gap => known.typed_gaps.has(gap))) {
      return Cover { end: at, verdict: known.verdict }
    }
  }

  none
}

// A letter and the separator before it take at most this much.
const most_bytes_per_letter = 7

// Returns a longer name, in whole words, that the span is part of. If `letters` are given, the span
// stands for them as whole words, whatever else it has in it.
pub fn LongerNames.covering(
  self,
  text: [u8],
  span: Span,
  letters: [Char] = [],
  parting: Parting = :as_typed,
) -> Cover? {
  claim if result is some(cover) { span.end <= cover.end <= text.size }
  claim if result?.verdict == :kept { @has_kept_name() }

  for start in reverse max(span.start - @most_letters * most_bytes_per_letter, 0)..span.start + 1 {
    if (words.is_boundary(text, start) or (start == span.start and not letters.is_empty()))
        and @starting_at(text, start, span, letters, parting) is some(cover) {
      return cover
    }
  }

  none
}

// Returns true if a longer name's words are around the span, though they may only meet by chance.
pub fn LongerNames.may_cover(self, text: [u8], span: Span) -> Bool {
  @covering(text, span, parting: :punctuation) is not none
    or @covering(text, span, parting: :markup) is not none
}
