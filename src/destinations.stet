// Where the path around a match leads.
import ./known_names { KnownNames }
import ./layout { Layout }
import ./places { Place }
import ./readings { Breadth, Mention }
import ./words { Span }

// What the paths in one text are followed against.
pub data Viewpoint {
  folder: Place,  // where the text is
  layout: read Layout,
  known: read KnownNames,
  renamed_top: Str,  // what the name of the project's folder becomes in a text, if it's undecided
}

// A path can be read in many ways, and the one with the most weight counts. The first three rows
// are for a name that exists, and the rest for one that doesn't, or that can't be seen. An entry or
// a folder is the old project's if it's the project's, and the copy's path won't lead to the copy.
pub table Destination | weight: Int {
  shared_part         | 4
  own_entry           | 4
  old_entry           | 4
  locked_folder       | 3  // It can't be searched.
  shared_folder       | 2
  old_folder          | 2
  sentence            | 1  // The path ends early, as in "../shared/notes is on the Wave Folder".
  nowhere             | 0
}

fn Destination.exists(self) -> Bool { self is :shared_part | :own_entry | :old_entry }

// Where a path leads, and whether any way to read it goes into a folder that can't be searched.
pub data Finding { destination: Destination = :nowhere, may_be_locked: Bool = false }

// The later reading wins a tie.
fn Finding.add(edit self, later: Destination) {
  if later.weight >= @destination.weight { @destination = later }
  if later is :locked_folder { @may_be_locked = true }
}

fn with_home(folder: Str) -> Text {
  (first, rest) = folder.cut('/')
  if first == "~" and Env.get("HOME") is some(home) { "{home}/{rest else ""}" } else { folder }
}

// A folder that a path's last name may be in, and the way there.
pub data Parent { start: Place, path: Text, place: Place }

// `found` has the likeliest first. Others may be hidden by a folder that can't be searched.
pub data Parents { found: List<Parent> = [], may_be_locked: Bool = false }

// Returns the folders that a path's last name may be in, given the ways to read its folder.
pub fn Viewpoint.parents(self, folders: [Text]) -> Parents {
  var parents = Parents {}
  for folder in folders.flat_map(written => @known.with_unmarked(written)) {
    if not @known.may_be_folder(folder) { continue }
    path = with_home(folder)
    for start in [@folder[..], @layout.project[..]] {
      match places.reach(start, path) {
        :place(place) => if not parents.found.any(parent => parent.place == place) {
          parents.found.push(Parent { start, path, place })
        }
        :denied => parents.may_be_locked = true
        :nowhere => {}
      }
    }
  }

  parents
}

// Returns where a place would be for the copy, if nothing in the project were renamed.
fn Viewpoint.moved(self, place: [Text]) -> Place {
  if @layout.is_own(place) { @layout.new_folder + place[@layout.project.size..] } else { place }
}

// A path in a text isn't mended as a link is, so the project's folder just becomes `renamed_top` in
// it. Returns true if one that comes into the project from outside then misses the copy.
fn Viewpoint.goes_astray(self, parent: Parent, name: Str) -> Bool {
  trail = places.follow(parent.start, "{parent.path}/{name}")
  if not trail.steps.any(step => @layout.enters(step)) { return false }
  var at: Place = if trail.is_absolute { [] } else { @moved(trail.steps[0].from) }
  for step in trail.steps {
    if not @layout.crosses_edge(step) and at == @moved(step.from) {
      at = @moved(step.to)
    } else if step.name == ".." {
      _ = at.pop()
    } else if step.from + [step.name] == @layout.project {
      at.push(@renamed_top)
    } else if step.name is not "" | "." {
      at.push(step.name)
    }
  }

  at != @moved(trail.end)
}

// Returns what a name is, if a folder has it.
fn Viewpoint.look_up(self, parent: Parent, name: Str) -> Destination {
  if parent.place + [Text(name)] != @layout.project {
    match places.reach(parent.place, name) {
      :place(_) => if not @layout.is_own(parent.place) { return :shared_part }
      :denied => return :locked_folder
      :nowhere => return :nowhere
    }
  }

  if @goes_astray(parent, name) { :old_entry } else { :own_entry }
}

// Returns where a path leads if its folder doesn't have its last name.
fn Viewpoint.if_missing(self, parent: Parent, mention: Mention) -> Destination {
  if mention.first_word is some(word) {
    match places.reach(parent.place, word) {
      :place(_) => return if word.is_empty() { :nowhere } else { :sentence }
      :denied => return :locked_folder
      :nowhere => {}
    }
  }

  if not @layout.is_own(parent.place) { return :shared_folder }
  if @goes_astray(parent, mention.name) { :old_folder } else { :nowhere }
}

// Tries each reading with its whole name, then without its tail, and then as a bare name. It stops
// at the first that exists. `earlier` is what other readings of the path have found.
fn Viewpoint.try_each(self, mentions: [Mention], earlier: Finding = Finding {}) -> Finding {
  var finding = earlier, missed = List<(Size, Parent)>()
  for index, mention in mentions {
    parents = @parents(mention.folders)
    if parents.may_be_locked { finding.add(:locked_folder) }
    for parent in take parents.found {
      finding.add(@look_up(parent, mention.name))
      if finding.destination.exists() { return finding }
      finding.add(@if_missing(parent, mention))
      missed.push((index, parent))
    }
  }

  for (index, parent) in missed {
    for name in mentions[index].shorter_names() {
      finding.add(@look_up(parent, name))
      if finding.destination.exists() { return finding }
    }
  }

  if @known.has_shared_file(mentions) { finding.add(:shared_part) }
  finding
}

// Backslashes are only read as slashes if the path leads to nothing otherwise.
fn Viewpoint.try_breadth(self, text: [u8], span: Span, breadth: Breadth) -> Finding {
  mentions = readings.mentions_around(text, span, breadth)
  finding = @try_each(mentions)
  if finding.destination.exists() { return finding }
  slashed = readings.slashed_mentions_around(text, span, breadth)
  @try_each(slashed.filter(other => not mentions.has(other)), finding)
}

// Returns where the path around a match leads.
pub fn Viewpoint.follow(self, text: [u8], span: Span) -> Finding {
  var finding = @try_breadth(text, span, :usual)
  if finding.destination is :shared_part { return finding }

  // Only a shared part shows that & or a bracket is in a name, or else a folder that may hide one.
  punctuated = @try_breadth(text, span, :punctuated)
  if punctuated.destination is :shared_part { return punctuated }
  if punctuated.may_be_locked and not finding.destination.exists() { finding.add(:locked_folder) }
  finding
}
