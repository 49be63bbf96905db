import ./names
import ./renamer { Pair }

test "the name is found wherever a chunk ends" {
  name = names.parse("Wave Folder") else panic("it has letters")
  finder = Renamer(Pair { old_name: name, new_name: name })
  data = "{"x".repeat(100)}wave%20folder!".bytes
  cut = each(95..data.size)
  var search = Search()
  search.add(finder, data[..cut])
  search.add(finder, data[cut..])
  expect search.has_found
}
