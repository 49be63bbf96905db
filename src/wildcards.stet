// Paths in which something before the match stands for several names: `*`, `?`, `[12]`, `{a,b}`, or
// a variable in the match's own name. That punctuation ends any other path, so each is swapped for
// a mark, and the path is then read as any other is.
import ./destinations { Viewpoint }
import ./path_parts { is_slash }
import ./places { Place }
import ./readings { Mention }
import ./stars
import ./variables { variable_end }
import ./words { Span }

// No text has this byte, since it makes a file binary.
const mark = "\u{1}"

const signs = ascii_set("*?[\{$")

// Returns where a variable ends, if it starts at `start` and is in the name that starts at
// `name_start`. It's in brackets, which may hold a slash as ${MCU##*/} does, or in its own quotes.
fn end_in_name(lead: [u8], start: Size, name_start: Size) -> Size? {
  if start >= name_start and lead[start..].strip_prefix(`"$`) is some(rest) {
    return start + 3 + try rest.find('"')
  }

  end = try variable_end(lead, start)
  if end > name_start { end } else { none }
}

// `lead` is a line as far as its match. A variable in a folder's name is left as it is.
fn with_marks(lead: [u8]) -> List<u8> {
  var name_start = lead.size
  while name_start > 0 and not is_slash(lead, name_start - 1) { name_start -= 1 }

  // For each bracket that's open, where it is in `lead` and in `marked`.
  var marked = List<u8>(), open = List<(Size, Size)>(), at: Size = 0
  while at < lead.size {
    if end_in_name(lead, at, name_start) is some(end) {
      marked.extend(mark)
      at = end
      continue
    }

    byte = lead[at]
    end = variable_end(lead, at) else at + 1
    if byte is '*' | '?' {
      marked.extend(mark)
    } else if byte is ']' | '}' and open.pop() is some((start, marked_start)) {
      marked.truncate(marked_start)

      // A list of folders may lead out of its own, as in {../a,../b}/x.
      if is_slash(lead, end) and lead[start..at].contains("../") { marked.extend("../") }
      marked.extend(mark)
    } else if byte == ',' and open.last() is some((start, marked_start)) and lead[start] == '{' {
      marked.truncate(marked_start + 1)
    } else {
      if byte is '[' | '{' { open.push((at, marked.size)) }
      if byte is ' ' | '\t' | '"' | '\'' { open.clear() }
      marked.extend(lead[at..end])
    }

    at = end
  }

  // The match is an item of each list that's still open, unless that brace only begins the path.
  for (start, marked_start) in open {
    is_list = lead[start] == '{' and lead.get(start - 1) != '$'
    if is_list and path_parts.is_inside_path(marked, path_parts.name_start(marked, marked_start)) {
      marked[marked_start] = mark[0]
    }
  }

  marked
}

// A match's line, with a mark for each wildcard before the match.
pub data Marked { line: List<u8>, span: Span }

// Returns none if there's no wildcard, or no path for it to be in.
pub fn marked(text: [u8], span: Span) -> Marked? {
  around = path_parts.line_around(text, span)
  written = text[around.start..span.start]
  if written.find_in(path_parts.slashes) is none or written.find_in(signs) is none { return none }
  lead = with_marks(written)
  if not lead.contains(mark) { return none }
  Marked {
    line: concat([lead, text[span.start..around.end]]),
    span: Span { start: lead.size, end: lead.size + span.end - span.start },
  }
}

// Returns the ways to read the path that have a wildcard.
pub fn Marked.mentions(self) -> List<Mention> {
  var found = List<Mention>()
  for breadth in readings.Breadth.all {
    found.append(readings.mentions_around(@line, @span, breadth))
    found.append(readings.slashed_mentions_around(@line, @span, breadth))
  }

  found.filter(one => one.name.contains(mark) or one.folders.any(folder => folder.contains(mark)))
}

// A path, cut before its first name with a wildcard. From there on, `*` stands for each of those.
// If it has spaces, it may be a list or a sentence, as "../shared/*.c wavefolder.c" is.
data WildPath { folder: Text, names: List<Text>, has_spaces: Bool }

// `folder` is one of the mention's. What follows the match isn't read, so a star stands for it too.
fn Marked.wild_path(self, folder: Str, mention: Mention) -> WildPath? {
  path = "{folder}/{mention.shorter_names().last() else mention.name}"
  (plain, some(_)) = path.cut(mark[0]) else return none
  slash = plain.bytes.find_last('/')
  rest = path[(slash else -1) + 1..]
  WildPath {
    folder: if slash is some(end) { path[..end] } else { "." },
    names: "{rest}*".split('/').map(name => name.replace(mark, "*")),
    has_spaces: rest.replace(`\ `, "").count(" ") > @span.of(@line).count(byte => byte == ' '),
  }
}

fn fitting(folder: [Text], name: Str) -> List<Text> {
  if not name.has('*') { return [name] }
  (places.names_in(folder) else []).filter(other => stars.stands_for(name, other))
}

// Returns the folders that have an entry which fits. `start` is where the path's folder is.
fn WildPath.holders(self, start: Place) -> List<Place> {
  var folders = Set.of([start])
  for name in @names[..@names.size - 1] {
    var next = Set<Place>()
    for folder in folders {
      for other in fitting(folder, name) {
        if places.reach(folder, other) is :place(place) { next.add(place) }
      }
    }

    folders = next
  }

  folders.keys().filter(folder => not fitting(folder, @names[@names.size - 1]).is_empty())
}

// What a path with a wildcard may stand for. It's `no_path` if no reading of it is a path, or if
// each has spaces and fits nothing.
pub type Fit = shared | own | nothing(may_be_locked: Bool) | no_path

// `mentions` are the marked line's. A folder may be large, so one that can only have the project's
// own entries isn't listed unless the caller `looks_for_own`.
pub fn Marked.fit(self, viewpoint: Viewpoint, mentions: [Mention], looks_for_own: Bool) -> Fit {
  layout = viewpoint.layout
  var is_path = false, fits_own = false, may_be_locked = false
  for mention in mentions {
    for folder in mention.folders.filter(written => viewpoint.known.may_be_folder(written)) {
      path = @wild_path(folder, mention) else continue
      parents = viewpoint.parents([path.folder])
      is_path = is_path or not path.has_spaces
      may_be_locked = may_be_locked or parents.may_be_locked

      stays_inside =
        path.names.size == 1 and parents.found.all(parent => layout.is_own(parent.place))
      if stays_inside and not looks_for_own { continue }
      for parent in parents.found {
        if not path.has_spaces and not layout.is_own(parent.place) { return :shared }
        holders = path.holders(parent.place)
        if holders.any(holder => not layout.is_own(holder)) { return :shared }
        if not holders.is_empty() {
          fits_own = true
          break
        }
      }
    }
  }

  if fits_own { :own } else if is_path { :nothing(may_be_locked) } else { :no_path }
}
