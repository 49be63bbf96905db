// Tells a name such as 808 from a number that only has the same digits, as a board's 12.808 does.
import ./words { Kind, Span }

fn is_letter(kind: Kind) -> Bool { kind is :lower | :upper | :caseless }

// This holds a joiner and two letters of any script, with their accents.
const side_bytes = 32

// `side` has the characters on one side of a match, with the nearest first.
fn is_joined_word(side: [Char]) -> Bool {
  if side.first() is not some('_' | '-' | '.' | '/') { return false }
  kinds = side[1..].map(words.kind_of).filter(kind => kind is not :attached)
  kinds.first_items(2).count(is_letter) == 2
}

// Returns true for a match with no letter, unless it's joined to a word, as in TR-808 and 808.wav.
pub fn may_be_number(text: [u8], span: Span) -> Bool {
  for at in span.start..span.end {
    if is_letter(words.kind_at(text, at)) { return false }
  }

  before = text[..span.start].last_items(side_bytes).utf8_lossy().char_list().reversed()
  after = text[span.end..].first_items(side_bytes).utf8_lossy().char_list()
  not is_joined_word(before) and not is_joined_word(after)
}
