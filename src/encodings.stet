// Finds a name with letters outside ASCII in Latin-1 or UTF-16, where it isn't renamed.
import unicode
import ./names { Name }

// Returns the first code units of a name's first letter, as a small letter and as a capital.
fn first_units(name: Name) -> List<u16> {
  letter = "{name.words[0].letters[0]}"
  [unicode.lower(letter), unicode.upper(letter)].map(cased => {
    var units = List<u16>()
    units.extend_utf16(cased)
    units[0]
  })
}

type Encoding = latin_1 | utf16_le | utf16_be

fn Encoding.unit_at(self, data: [u8], at: Int) -> u16? {
  match self {
    :latin_1 => u16(try data.get(at))
    :utf16_le => data.le16(at)
    :utf16_be => data.be16(at)
  }
}

fn Encoding.decode(self, data: [u8]) -> Text {
  if self is :latin_1 { return Text.from_latin1(data) }
  Text.from_utf16(data.chunks(2).filter_map(pair => @unit_at(pair, 0)))
}

// Samples can be large, so only what follows the name's first letter is decoded.
fn has_form(name: Name, data: [u8]) -> Bool {
  (units, longest) = (first_units(name), 2 * name.longest_spelling())
  var is_low_byte = [false; 256]
  for unit in units { is_low_byte[u8.wrap(unit)] = true }
  for at, byte in data {
    if not is_low_byte[byte] { continue }
    for encoding in Encoding.all {
      start = if encoding is :utf16_be { at - 1 } else { at }
      if encoding.unit_at(data, start) is some(unit)
          and units.has(unit)
          and name.spelling_at(encoding.decode(data[start..].first_items(longest)), 0)?.fit
            == :exact {
        return true
      }
    }
  }

  false
}

// Returns true if the name is anywhere in some data, where word boundaries mean nothing.
pub fn has_name(name: Name, data: [u8]) -> Bool {
  not name.words.all(word => word.typed.is_ascii())
    and name.forms().any(form => has_form(form, data))
}
