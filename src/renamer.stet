// Finds the old name in a text, and decides which matches are real.
import system
import ./matches { Match, Verdict }
import ./names { Name, Spelling }
import ./styles

pub type Renamer {
  old_name: Name,
  new_name: Name,
  can_start: [Bool; 256],  // by a match's first byte, so that most of a text is passed over quickly
}

pub fn Renamer.new(old_name: Name, new_name: Name) -> Renamer {
  var can_start = [false; 256]
  for byte in 0..128 {
    can_start[byte] = names.fold(Char(u8(byte))) == old_name.words[0].letters[0]
  }

  for byte in 0xc2..256 { can_start[byte] = true }
  Renamer { old_name, new_name, can_start }
}

// Returns none if the letters are no match at all, as "ring s" in "during summer" isn't for Rings.
fn judge(text: [u8], spelling: Spelling) -> Verdict? {
  if not spelling.span.is_whole(text) {
    return if spelling.fit is :doubtful { none } else { :buried }
  }

  match spelling.fit {
    :exact => :certain
    :likely => :odd_separator
    :doubtful => :scattered
  }
}

fn Renamer.match_at(self, text: [u8], at: Size) -> Match? {
  spelling = try @old_name.spelling_at(text, at)
  verdict = try judge(text, spelling)
  Match { span: spelling.span, verdict, replacement: styles.respell(spelling.pieces, @new_name) }
}

// Returns the matches in order. One that's left alone may overlap the next, so it can't hide it.
pub fn Renamer.find(self, text: [u8]) -> List<Match> {
  var found = List<Match>(), at: Size = 0
  while at < text.size {
    if @can_start[text[at]] and @match_at(text, at) is some(next) {
      at = if next.verdict.is_replaced { next.span.end } else { at + 1 }
      found.push(next)
    } else {
      at += 1
    }
  }

  found
}

// A file's name is renamed by itself, so that it comes out the same in every path and link.
pub fn Renamer.rename_file(self, name: Str) -> Text {
  bytes = system.raw_name_bytes(name)
  system.decode_file_name(matches.apply(bytes, @find(bytes)))
}
