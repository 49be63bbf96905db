// Paths that a text mentions. One that leads to a shared part has to keep that part's name.
import system
import ./links { Layout }
import ./matches { Verdict }
import ./places
import ./words { Span }

// The path that a match is in, as far as the name that holds the match.
data Mention { folder: Text?, name: Text }

// Linux takes no longer path.
const longest_path = 4096

const path_ends = ascii_set(" \t\r\n\"'`<>()[]\{};,:=|&*?!")

fn mention_around(text: [u8], span: Span) -> Mention {
  before = text[..span.start].last_items(longest_path)
  after = text[span.end..].first_items(longest_path)
  start =
    span.start - before.size + (before.find_last_where(byte => path_ends.has(byte)) else -1) + 1
  end = span.end + (after.find_where(byte => path_ends.has(byte) or byte == '/') else after.size)

  // A full stop is more likely to end the sentence than the name.
  path = system.decode_file_name(text[start..end].strip_suffix(".") else text[start..end])
  (folder, some(name)) = path.cut_last('/') else return Mention { folder: none, name: path }
  is_after_variable = text.get(start - 1) is some(')' | '}')
  Mention { folder: without_lead(folder, is_after_variable), name }
}

// Drops a compiler's flag, or a variable that is taken to stand for the project, as in -I../lib,
// $HERE/../lib and ${KIPRJMOD}/../lib.
fn without_lead(folder: Str, is_after_variable: Bool) -> Str {
  if is_after_variable or folder.starts_with("$") { return folder.cut('/').1 else "." }
  folder.strip_prefix("-I") else folder.strip_prefix("-L") else folder
}

// Returns a verdict for a match that names a shared part, or may. `file_folder` is where the text
// is, and `shared_names` has the names that only shared parts have.
pub fn judge(
  layout: Layout,
  shared_names: Set<Text>,
  file_folder: [Text],
  text: [u8],
  span: Span,
) -> Verdict? {
  mention = mention_around(text, span)
  var verdict: Verdict? = none

  // With nothing before its slash, it's more likely to be </wavefolder> or //wavefolder.
  if mention.folder is some(folder) and not folder.trim_chars("/").is_empty() {
    for start in [file_folder, layout.project[..]] {
      parent = places.reach(start, folder) else continue
      if parent + [mention.name] == layout.project { return none }
      is_there = places.reach(parent, mention.name) is not none
      if is_there {
        return if layout.is_own(parent) { none } else { :shared_part }
      }

      if not layout.is_own(parent) { verdict = :outside }
    }
  }

  // A compiler may find a shared header by its name alone.
  if mention.name.has('.') and shared_names.has(mention.name) { :shared_part } else { verdict }
}
