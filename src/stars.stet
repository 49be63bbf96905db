// Fits a text to a pattern in which `*` stands for any run of bytes but `/`.

// What a pattern means, from its last symbol back.
pub spec fn means(pattern: [u8], text: [u8]) -> Bool {
  symbol = pattern.last() else return text.is_empty()
  earlier = pattern[..pattern.size - 1]
  if symbol == '*' and means(earlier, text) { return true }
  last = text.last() else return false
  shorter = text[..text.size - 1]
  if symbol == '*' {
    last != '/' and means(pattern, shorter)
  } else {
    last == symbol and means(earlier, shorter)
  }
}

// Takes time in proportion to the two sizes multiplied, however many stars there are.
pub fn stands_for(pattern: [u8], text: [u8]) -> Bool {
  claim result == means(pattern, text)

  // Most names are ruled out by their last byte.
  if pattern.last() is some(last) and last != '*' and text.last() != last { return false }

  // For each size, whether the pattern so far stands for that much of the text.
  var reached = List.filled(text.size + 1, false)
  reached[0] = true
  for done, symbol in pattern {
    // This says what `reached` holds. The loops below move it on by one symbol.
    invariant every size in 0..text.size + 1 {
      reached[size] == means(pattern[..done], text[..size])
    }

    if symbol == '*' {
      for at in 0..text.size {
        invariant every size in 0..text.size + 1 {
          reached[size] == means(pattern[..if size <= at { done + 1 } else { done }], text[..size])
        }

        if reached[at] and text[at] != '/' { reached[at + 1] = true }
      }
    } else {
      for at in reverse 0..text.size {
        invariant every size in 0..text.size + 1 {
          reached[size] == means(pattern[..if size > at { done + 1 } else { done }], text[..size])
        }

        reached[at + 1] = reached[at] and text[at] == symbol
      }

      reached[0] = false
    }
  }

  reached[text.size]
}
