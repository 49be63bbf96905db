// Paths that a text mentions. One that leads to a shared part has to keep that part's name.
import unicode
import ./layout { Layout }
import ./matches { Match, Verdict }
import ./path_parts
import ./places { Place }
import ./readings { Breadth, Mention }
import ./unknown_ways
import ./wildcards { Marked }
import ./words { Span }

// The names of the project's entries, and the names that only shared parts have.
pub data KnownNames { own: Set<Text>, shared: Set<Text> }

// Returns false for what isn't worth looking for on the disk.
fn KnownNames.may_be_folder(self, folder: Str) -> Bool {
  // With nothing before its slash, it's more likely to be </wavefolder> or //wavefolder.
  if folder.trim_chars("/").is_empty() { return false }

  // Most of what's between two quotes is prose or code.
  first = folder.cut('/').0
  first.find_in(path_parts.path_ends) is none or @own.has(first)
}

// Returns the folder, and the project's own folders that it may be with a flag or a mark joined to
// its front, as in -Tlib and #lib.
fn KnownNames.with_unmarked(self, folder: Str) -> List<Str> {
  var folders: List<Str> = [folder]
  first = folder.cut('/').0
  if path_parts.may_be_plain_name(first) or first.find_in(path_parts.path_ends) is not none {
    return folders
  }

  for (at, _) in unicode.char_indices(first) {
    if at > 0 and @own.has(first[at..]) { folders.push(folder[at..]) }
  }

  folders
}

// A compiler may find a shared header by its name alone.
fn KnownNames.has_shared_file(self, mentions: [Mention]) -> Bool {
  if @shared.is_empty() { return false }
  whole_names = mentions.map(mention => mention.name[..])
  for name in whole_names + mentions.flat_map(mention => mention.shorter_names()) {
    if @own.has(name) { return false }
    if name.has('.') and @shared.has(name) { return true }
  }

  false
}

// Whose a name is, and what that means for a match in it. If nothing has the name, it's the
// folder's owner that counts. A name is the old project's if the copy's path won't lead to the
// copy.
table Owner   | verdict: Verdict? | verdict_if_missing: Verdict? {
  project     | none              | none
  old_project | :astray           | :astray
  shared      | :shared_part      | :outside
}

// A folder that a path's last name may be in, and the way there.
data Parent { start: Place, path: Text, place: Place }

// The paths that were tried for one match.
type Search {
  layout: read Layout,
  renamed_top: Str,
  was_denied: Bool = false,
  met_sentence: Bool = false,
  folder_owner: Owner = :project,  // of a folder that a path leads into, and finds nothing
}

fn Search.reach(edit self, start: [Text], path: Str) -> Place? {
  match places.reach(start, path) {
    :place(place) => return place
    :nowhere => {}
    :denied => @was_denied = true
  }

  none
}

// Returns where a place would be for the copy, if nothing in the project were renamed.
fn Search.moved(self, place: [Text]) -> Place {
  if @layout.is_own(place) { @layout.new_folder + place[@layout.project.size..] } else { place }
}

// A path in a text isn't mended as a link is, so the project's folder just becomes `renamed_top` in
// it. Returns true if one that comes into the project from outside then misses the copy.
fn Search.goes_astray(self, parent: Parent, name: Str) -> Bool {
  trail = places.follow(parent.start, "{parent.path}/{name}")
  if not trail.steps.any(step => @layout.enters(step)) { return false }
  var at: Place = if trail.is_absolute { [] } else { @moved(trail.steps[0].from) }
  for step in trail.steps {
    if not @layout.crosses_edge(step) and at == @moved(step.from) {
      at = @moved(step.to)
    } else if step.name == ".." {
      _ = at.pop()
    } else if step.from + [step.name] == @layout.project {
      at.push(@renamed_top)
    } else if step.name is not "" | "." {
      at.push(step.name)
    }
  }

  at != @moved(trail.end)
}

fn Search.owner(edit self, parent: Parent, name: Str) -> Owner? {
  if parent.place + [Text(name)] != @layout.project {
    if @reach(parent.place, name) is none { return none }
    if not @layout.is_own(parent.place) { return :shared }
  }

  if @goes_astray(parent, name) { :old_project } else { :project }
}

fn with_home(folder: Str) -> Text {
  (first, rest) = folder.cut('/')
  if first == "~" and Env.get("HOME") is some(home) { "{home}/{rest else ""}" } else { folder }
}

// Returns the folders that a path's last name may be in, with the likeliest first.
fn Search.parents(
  edit self,
  known: KnownNames,
  file_folder: [Text],
  folders: [Text],
) -> List<Parent> {
  var found = List<Parent>()
  for folder in folders.flat_map(written => known.with_unmarked(written)) {
    if not known.may_be_folder(folder) { continue }
    path = with_home(folder)
    for start in [file_folder, @layout.project[..]] {
      if @reach(start, path) is some(place) and not found.any(parent => parent.place == place) {
        found.push(Parent { start, path, place })
      }
    }
  }

  found
}

// Returns the owner of the first of these paths that leads to something.
fn Search.first_owner(
  edit self,
  known: KnownNames,
  file_folder: [Text],
  mentions: [Mention],
) -> Owner? {
  var missed = List<(Size, Parent)>()
  for index, mention in mentions {
    for parent in @parents(known, file_folder, mention.folders) {
      if @owner(parent, mention.name) is some(owner) { return owner }
      missed.push((index, parent))

      // In "../shared/notes describes the Wave Folder", the path ends before the match.
      if mention.first_word is some(word) and @reach(parent.place, word) is not none {
        if not word.is_empty() { @met_sentence = true }
      } else if not @layout.is_own(parent.place) {
        @folder_owner = :shared
      } else if @goes_astray(parent, mention.name) {
        @folder_owner = :old_project
      }
    }
  }

  for (index, parent) in missed {
    for name in mentions[index].shorter_names() {
      if @owner(parent, name) is some(owner) { return owner }
    }
  }

  if known.has_shared_file(mentions) { :shared } else { none }
}

// Backslashes are only read as slashes if the path leads nowhere otherwise.
fn Search.owner_around(
  edit self,
  known: KnownNames,
  file_folder: [Text],
  text: [u8],
  span: Span,
  breadth: Breadth,
) -> Owner? {
  mentions = readings.mentions_around(text, span, breadth)
  if @first_owner(known, file_folder, mentions) is some(owner) { return owner }
  slashed = readings.slashed_mentions_around(text, span, breadth)
  @first_owner(known, file_folder, slashed.filter(other => not mentions.has(other)))
}

// Returns true if a path with a wildcard may stand for a shared part. The project's own entries
// that fit it are renamed as it is.
fn Search.may_fit_shared(
  edit self,
  known: KnownNames,
  file_folder: [Text],
  marked: Marked,
) -> Bool {
  mentions = marked.mentions()
  if mentions.is_empty() { return false }
  if unknown_ways.interrupt_path(marked.line, marked.span) { return true }

  is_way_unknown = unknown_ways.come_before(marked.line, marked.span, may_have_spaces: false)
  var is_path = false, fits_own = false
  for mention in mentions {
    for folder in mention.folders.filter(written => known.may_be_folder(written)) {
      pattern = marked.pattern(folder, mention) else continue
      is_path = is_path or not pattern.has_spaces
      parents = @parents(known, file_folder, [pattern.folder])

      // A folder may be large, so it's only listed if that could change the answer.
      stays_inside = pattern.names.size == 1 and parents.all(parent => @layout.is_own(parent.place))
      if stays_inside and not is_way_unknown { continue }
      for parent in parents {
        if not pattern.has_spaces and not @layout.is_own(parent.place) { return true }
        holders = pattern.holders(parent.place)
        if holders.any(holder => not @layout.is_own(holder)) { return true }
        if not holders.is_empty() {
          fits_own = true
          break
        }
      }
    }
  }

  is_path and not fits_own and (is_way_unknown or @was_denied)
}

// Returns a verdict for a match that names a shared part, or may, or whose path won't reach the
// copy or can't be followed. `file_folder` is where the text is.
pub fn judge(
  layout: Layout,
  renamed_top: Str,
  known: KnownNames,
  file_folder: [Text],
  text: [u8],
  found: Match,
) -> Verdict? {
  claim if succeeds and result is some(verdict) { verdict.is_uncertain }

  span = found.span
  var search = Search { layout, renamed_top }, wider = Search { layout, renamed_top }
  owner = search.owner_around(known, file_folder, text, span, :usual)

  // Only a shared part shows that & or a bracket is in a name.
  if owner != :shared
      and wider.owner_around(known, file_folder, text, span, :punctuated) == :shared {
    return :shared_part
  }

  verdict = match owner {
    some(found_owner) => found_owner.verdict
    none if search.was_denied or wider.was_denied => :unreadable
    none => search.folder_owner.verdict_if_missing
  }

  if found.verdict.is_uncertain or verdict is not none | some(:outside) { return verdict }

  // A file of the project's may only be a namesake, if the path to it was cut at a variable.
  is_unfollowed = if owner is none {
    verdict is none
      and unknown_ways.come_before(text, span, may_have_spaces: not search.met_sentence)
  } else {
    unknown_ways.interrupt_path(text, span)
  }

  if is_unfollowed { return :unfollowed }
  marked = wildcards.marked(text, span) else return verdict
  if search.may_fit_shared(known, file_folder, marked) { :unfollowed } else { verdict }
}
