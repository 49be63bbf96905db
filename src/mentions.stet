// Paths that a text mentions. One that leads to a shared part has to keep that part's name.
import ./links { Layout }
import ./matches { Verdict }
import ./places { Place }
import ./words { Span }
import ./readings

// The names of the project's entries, and the names that only shared parts have.
pub data KnownNames { own: Set<Text>, shared: Set<Text> }

// Returns false for what isn't worth looking for on the disk.
fn KnownNames.may_be_folder(self, folder: Str) -> Bool {
  // With nothing before its slash, it's more likely to be </wavefolder> or //wavefolder.
  if folder.trim_chars("/").is_empty() { return false }

  // Most of what's between two quotes is prose or code.
  first = folder.cut('/').0
  first.find_in(readings.path_ends) is none or @own.has(first)
}

fn holds(folder: [Text], name: Str) -> Bool { places.reach(folder, name) is not none }

// Returns the folders that a path's last name may be in, with the likeliest first.
fn parents(
  layout: Layout,
  known: KnownNames,
  file_folder: [Text],
  mention: readings.Mention,
) -> List<Place> {
  var found = List<Place>()
  for folder in mention.folders {
    if not known.may_be_folder(folder) { continue }
    for start in [file_folder, layout.project[..]] {
      if places.reach(start, folder) is some(parent) { found.push_unique(parent) }
    }
  }

  found
}

// Returns a verdict for a match that names a shared part, or may. `file_folder` is where the text
// is.
pub fn judge(
  layout: Layout,
  known: KnownNames,
  file_folder: [Text],
  text: [u8],
  span: Span,
) -> Verdict? {
  mentions = readings.mentions_around(text, span)
  var verdict: Verdict? = none
  for mention in mentions {
    for parent in parents(layout, known, file_folder, mention) {
      if parent + [mention.name] == layout.project { return none }
      if holds(parent, mention.name) {
        return if layout.is_own(parent) { none } else { :shared_part }
      }

      // In "../shared/notes describes the Wave Folder", the path ends before the match.
      is_sentence = mention.first_word is some(word) and holds(parent, word)
      if not layout.is_own(parent) and not is_sentence { verdict = :outside }
    }
  }

  // A compiler may find a shared header by its name alone.
  for mention in mentions {
    if known.own.has(mention.name) { break }
    if mention.name.has('.') and known.shared.has(mention.name) { return :shared_part }
  }

  verdict
}

// The digits of %20 continue a word, so the match in my%20wavefolder looks buried.
pub fn follows_encoded_space(text: [u8], span: Span) -> Bool {
  text[..span.start].ends_with("%20") and words.is_boundary(text, span.end)
}
