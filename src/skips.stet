// The patterns that are given to --skip, and the entries that they leave behind.

// `*` in the text stands for any run of characters but `/`. Unless the pattern is for a whole path,
// it's compared with an entry's own name.
pub data Pattern { text: Text, is_whole_path: Bool }

// Returns none for a pattern that's empty or begins with `/`.
pub fn parse(typed: Str) -> Pattern? {
  if typed.is_empty() or typed.starts_with("/") { return none }
  text = typed.strip_suffix("/") else typed
  Pattern { text: text.strip_prefix("./") else text, is_whole_path: text.has('/') }
}

// Takes time in proportion to the two sizes multiplied, however many stars there are.
fn stands_for(pattern: [u8], text: [u8]) -> Bool {
  // For each size, whether the pattern so far stands for that much of the text.
  var reached = List.filled(text.size + 1, false)
  reached[0] = true
  for symbol in pattern {
    if symbol == '*' {
      for at in 0..text.size {
        if reached[at] and text[at] != '/' { reached[at + 1] = true }
      }
    } else {
      for at in reverse 0..text.size { reached[at + 1] = reached[at] and text[at] == symbol }
      reached[0] = false
    }
  }

  reached[text.size]
}

fn Pattern.fits(self, path: [u8]) -> Bool {
  start = if @is_whole_path { 0 } else { (path.find_last('/') else -1) + 1 }
  stands_for(@text, path[start..])
}

// An entry is `inside_skipped` if a folder above it fits a pattern, whether or not it does itself.
pub type Fate = taken | skipped | inside_skipped

// `path` is an entry's, from the project's top.
pub fn fate(patterns: [Pattern], path: Str) -> Fate {
  if patterns.is_empty() { return :taken }
  for at, byte in path.bytes {
    if byte == '/' and patterns.any(pattern => pattern.fits(path.bytes[..at])) {
      return :inside_skipped
    }
  }

  if patterns.any(pattern => pattern.fits(path)) { :skipped } else { :taken }
}
