// Names that contain the old one but belong to something else, such as Wave Folder Pro.
import ./matches { Verdict }
import ./names { Name }
import ./words { Span }

pub type ReasonToLeave = Verdict where not it.is_replaced

// Each name is held as its bare letters, so that it's found in any spelling.
pub type LongerNames { verdicts: Map<List<Char>, ReasonToLeave> = Map(), most_letters: Size = 0 }

pub fn LongerNames.new() -> LongerNames { LongerNames {} }

pub fn LongerNames.add(edit self, name: Name, verdict: ReasonToLeave) {
  key = name.key()
  @most_letters = max(@most_letters, key.size)
  _ = @verdicts.get_or_insert(key, verdict)
}

pub spec fn LongerNames.has_kept_name(self) -> Bool {
  any _, verdict in @verdicts { verdict is :kept }
}

pub data Cover { end: Size, verdict: ReasonToLeave }

// Returns the shortest of these names that begins at `start` and reaches to the span's end.
fn LongerNames.starting_at(self, text: [u8], start: Size, span: Span, letters: [Char]) -> Cover? {
  claim if result is some(cover) { span.end <= cover.end <= text.size }
  claim if result?.verdict == :kept { @has_kept_name() }

  var key = List<Char>(), at = start
  while key.size < @most_letters {
    if at > start {
      at = if text.get(at) == '.' { at + 1 } else { names.separator_end(text, at) }
    }

    if at == span.start and not letters.is_empty() {
      key.extend(letters)
      at = span.end
    } else {
      if words.kind_at(text, at) is :gap { return none }
      (char, size) = try text.decode_char(at)
      key.push(names.fold(char))
      at += size
    }

    if at >= span.end and @verdicts.get(key) is some(verdict) and words.is_boundary(text, at) {
      return Cover { end: at, verdict }
    }
  }

  none
}

// A letter and the separator before it take at most this much.
const most_bytes_per_letter = 7

// Returns a longer name, in whole words, that the span is part of. If `letters` are given, the span
// stands for them, whatever else it has in it.
pub fn LongerNames.covering(self, text: [u8], span: Span, letters: [Char] = []) -> Cover? {
  claim if result is some(cover) { span.end <= cover.end <= text.size }
  claim if result?.verdict == :kept { @has_kept_name() }

  for start in reverse max(span.start - @most_letters * most_bytes_per_letter, 0)..span.start + 1 {
    if words.is_boundary(text, start) and @starting_at(text, start, span, letters) is some(cover) {
      return cover
    }
  }

  none
}
