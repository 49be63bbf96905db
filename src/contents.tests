import unicode
import ./names
import ./renamer { Pair }

test "the name is found wherever a chunk ends" {
  name = names.parse("Wave Folder") else panic("it has letters")
  finder = Renamer(Pair { old_name: name, new_name: name })
  data = "{"x".repeat(100)}wave%20folder!".bytes
  cut = each(95..data.size)
  var search = Search()
  search.add(finder, data[..cut])
  search.add(finder, data[cut..])
  expect search.has_found
}

type Encoding = utf8 | latin_1 | utf16_le | utf16_be

// Returns none if the encoding lacks one of the letters.
fn Encoding.encode(self, text: Str) -> List<u8>? {
  var units = List<u16>()
  units.extend_utf16(text)
  match self {
    :utf8 => copy text.bytes
    :latin_1 => if units.all(unit => unit < 256) { units.map(unit => u8(unit)) } else { none }
    :utf16_le => units.flat_map(unit => unit.le_bytes())
    :utf16_be => units.flat_map(unit => unit.be_bytes())
  }
}

test "a name in any script is found in each encoding, wherever it starts and a chunk ends" {
  set_time_limit(120s)
  typed = each("Wave Folder", "Écho Größe", "Волна", "波形", "물결")
  name = names.parse(typed) else panic("it has letters")
  pairs = name.forms().map(form => Pair { old_name: form, new_name: name })
  finder = Renamer(pairs[0], pairs[1..])
  written = each(Encoding.all).encode(each(typed, unicode.nfd(typed))) else return
  data = concat([List.filled(each(200, 201), u8(1)), written, [1]])
  for cut in 199..data.size {
    var search = Search()
    search.add(finder, data[..cut])
    expect not search.has_found or cut >= data.size - 2
    search.add(finder, data[cut..])
    expect search.has_found
  }
}
