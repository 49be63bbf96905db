// The short forms of a name that can be found without being told.
import unicode
import ./matches { Verdict }
import ./names { Name, Spelling, Word }
import ./words { Span }

fn initial(word: Word) -> Text {
  if word.letters[0].is_digit() { word.typed } else { "{word.letters[0]}" }
}

// Returns WF2 for Wave Folder 2, as one word. A name of one word has no initials.
pub fn initials(name: Name) -> Name? {
  if name.words.size < 2 { return none }
  names.parse(name.words.map(initial).join(""))
}

fn is_joiner(byte: u8?) -> Bool { byte == '_' or byte == '-' }

fn is_in_compound(text: [u8], span: Span) -> Bool {
  start = if is_joiner(text.get(span.start - 1)) { span.start - 1 } else { span.start }
  end = if is_joiner(text.get(span.end)) { span.end + 1 } else { span.end }
  words.kind_before(text, start) is not :gap or words.kind_at(text, end) is not :gap
}

// Initials are so short that they turn up by chance, as rm does for Ring Mod, so none is certain.
// Returns none for letters that are just part of a word, as they are in "firmware".
pub fn judge_initials(text: [u8], spelling: Spelling) -> Verdict? {
  claim if result is some(verdict) { verdict.is_uncertain }

  span = spelling.span
  if spelling.fit is :doubtful or not words.is_boundary(text, span.start) { return none }
  if not span.is_whole(text) {
    return if words.kind_at(text, span.end) is :digit { :buried } else { none }
  }

  // EF may be an Envelope Follower or a byte, but a number has no underscore beside it.
  looks_like_name = if span.of(text).all(byte => byte.to_digit(16) is not none) {
    text.get(span.start - 1) == '_' or text.get(span.end) == '_'
  } else {
    is_in_compound(text, span)
      or spelling.pieces.all(piece => piece.text == unicode.upper(piece.text))
  }

  if looks_like_name { :initials } else { :lone_initials }
}

// Fewer letters than this make too many ordinary words.
const shortest_clipping = 4

// Finds whole words such as wavfold, WFolder and wvfldr, in which each word of the name may have
// lost its vowels and its end.
pub fn clipping_at(name: Name, text: [u8], start: Size) -> Span? {
  claim if result is some(span) { start == span.start < span.end <= text.size }

  var at = start, letter_count = 0
  for word_index, word in name.words {
    if word_index > 0 { at = names.separator_end(text, at) }
    for index, letter in word.letters {
      if names.letter_end(text, at, letter) is some(end) {
        at = end
        letter_count += 1
      } else if index == 0 {
        return none
      } else if letter is not 'a' | 'e' | 'i' | 'o' | 'u' {
        break
      }
    }
  }

  span = Span { start, end: at }
  if letter_count >= shortest_clipping and span.is_whole(text) { span } else { none }
}
