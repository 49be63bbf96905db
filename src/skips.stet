// The patterns that are given to --skip, and the entries that they leave behind.

// `*` in the text stands for any run of characters but `/`. Unless the pattern is for a whole path,
// it's compared with an entry's own name.
pub data Pattern { text: Text, is_whole_path: Bool }

// Returns none for a pattern that's empty or begins with `/`.
pub fn parse(typed: Str) -> Pattern? {
  if typed.is_empty() or typed.starts_with("/") { return none }
  text = typed.strip_suffix("/") else typed
  Pattern { text: text.strip_prefix("./") else text, is_whole_path: text.has('/') }
}

// What a pattern's text means, from its last symbol back.
spec fn means(pattern: [u8], text: [u8]) -> Bool {
  symbol = pattern.last() else return text.is_empty()
  earlier = pattern[..pattern.size - 1]
  if symbol == '*' and means(earlier, text) { return true }
  last = text.last() else return false
  shorter = text[..text.size - 1]
  if symbol == '*' {
    last != '/' and means(pattern, shorter)
  } else {
    last == symbol and means(earlier, shorter)
  }
}

// Takes time in proportion to the two sizes multiplied, however many stars there are.
pub fn stands_for(pattern: [u8], text: [u8]) -> Bool {
  claim result == means(pattern, text)

  // Most names are ruled out by their last byte.
  if pattern.last() is some(last) and last != '*' and text.last() != last { return false }

  // For each size, whether the pattern so far stands for that much of the text.
  var reached = List.filled(text.size + 1, false)
  reached[0] = true
  for done, symbol in pattern {
    // This says what `reached` holds. The loops below move it on by one symbol.
    invariant every size in 0..text.size + 1 {
      reached[size] == means(pattern[..done], text[..size])
    }

    if symbol == '*' {
      for at in 0..text.size {
        invariant every size in 0..text.size + 1 {
          reached[size] == means(pattern[..if size <= at { done + 1 } else { done }], text[..size])
        }

        if reached[at] and text[at] != '/' { reached[at + 1] = true }
      }
    } else {
      for at in reverse 0..text.size {
        invariant every size in 0..text.size + 1 {
          reached[size] == means(pattern[..if size > at { done + 1 } else { done }], text[..size])
        }

        reached[at + 1] = reached[at] and text[at] == symbol
      }

      reached[0] = false
    }
  }

  reached[text.size]
}

spec fn Pattern.names(self, path: [u8]) -> Bool {
  name = path[(path.find_last_where(byte => byte == '/') else -1) + 1..]
  means(@text.bytes, if @is_whole_path { path } else { name })
}

fn Pattern.fits(self, path: [u8]) -> Bool {
  claim result == @names(path)

  start = if @is_whole_path { 0 } else { (path.find_last('/') else -1) + 1 }
  stands_for(@text, path[start..])
}

// An entry is `inside_skipped` if a folder above it fits a pattern, whether or not it does itself.
pub type Fate = taken | skipped | inside_skipped

// `path` is an entry's, from the project's top.
pub fn fate(patterns: [Pattern], path: Str) -> Fate {
  claim (result is :inside_skipped) == any at in 0..path.size {
    path[at] == '/' and any pattern in patterns { pattern.names(path.bytes[..at]) }
  }

  claim if result is not :inside_skipped {
    (result is :skipped) == any pattern in patterns { pattern.names(path.bytes) }
  }

  if patterns.is_empty() { return :taken }
  for at, byte in path.bytes {
    if byte == '/' and patterns.any(pattern => pattern.fits(path.bytes[..at])) {
      return :inside_skipped
    }
  }

  if patterns.any(pattern => pattern.fits(path)) { :skipped } else { :taken }
}
