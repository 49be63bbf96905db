// What the names in and around the project say of a path, without a look at the disk.
import unicode
import ./path_parts
import ./readings { Mention }

// The names of the project's entries, and the names that only shared parts have.
pub data KnownNames { own: Set<Text>, shared: Set<Text> }

// Returns false for what isn't worth looking for on the disk.
pub fn KnownNames.may_be_folder(self, folder: Str) -> Bool {
  // With nothing before its slash, it's more likely to be </wavefolder> or //wavefolder.
  if folder.trim_chars("/").is_empty() { return false }

  // Most of what's between two quotes is prose or code.
  first = folder.cut('/').0
  first.find_in(path_parts.path_ends) is none or @own.has(first)
}

// Returns the folder, and the project's own folders that it may be with a flag or a mark joined to
// its front, as in -Tlib and #lib.
pub fn KnownNames.with_unmarked(self, folder: Str) -> List<Str> {
  var folders: List<Str> = [folder]
  first = folder.cut('/').0
  if path_parts.may_be_plain_name(first) or first.find_in(path_parts.path_ends) is not none {
    return folders
  }

  for (at, _) in unicode.char_indices(first) {
    if at > 0 and @own.has(first[at..]) { folders.push(folder[at..]) }
  }

  folders
}

// A compiler may find a shared header by its name alone.
pub fn KnownNames.has_shared_file(self, mentions: [Mention]) -> Bool {
  if @shared.is_empty() { return false }
  whole_names = mentions.map(mention => mention.name[..])
  for name in whole_names + mentions.flat_map(mention => mention.shorter_names()) {
    if @own.has(name) { return false }
    if name.has('.') and @shared.has(name) { return true }
  }

  false
}
