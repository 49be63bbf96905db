// The patterns that are given to --skip, and the entries that they leave behind.
import ./stars

// `*` in the text stands for any run of characters but `/`. Unless the pattern is for a whole path,
// it's compared with an entry's own name.
pub data Pattern { text: Text, is_whole_path: Bool }

// Returns none for a pattern that's empty or begins with `/`.
pub fn parse(typed: Str) -> Pattern? {
  if typed.is_empty() or typed.starts_with("/") { return none }
  text = typed.strip_suffix("/") else typed
  Pattern { text: text.strip_prefix("./") else text, is_whole_path: text.has('/') }
}

spec fn Pattern.names(self, path: [u8]) -> Bool {
  name = path[(path.find_last_where(byte => byte == '/') else -1) + 1..]
  stars.means(@text.bytes, if @is_whole_path { path } else { name })
}

fn Pattern.fits(self, path: [u8]) -> Bool {
  claim result == @names(path)

  start = if @is_whole_path { 0 } else { (path.find_last('/') else -1) + 1 }
  stars.stands_for(@text, path[start..])
}

// An entry is `inside_skipped` if a folder above it fits a pattern, whether or not it does itself.
pub type Fate = taken | skipped | inside_skipped

// `path` is an entry's, from the project's top.
pub fn fate(patterns: [Pattern], path: Str) -> Fate {
  claim (result is :inside_skipped) == any at in 0..path.size {
    path[at] == '/' and any pattern in patterns { pattern.names(path.bytes[..at]) }
  }

  claim if result is not :inside_skipped {
    (result is :skipped) == any pattern in patterns { pattern.names(path.bytes) }
  }

  if patterns.is_empty() { return :taken }
  for at, byte in path.bytes {
    if byte == '/' and patterns.any(pattern => pattern.fits(path.bytes[..at])) {
      return :inside_skipped
    }
  }

  if patterns.any(pattern => pattern.fits(path)) { :skipped } else { :taken }
}
