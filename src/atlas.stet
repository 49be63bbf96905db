// Where a path's names lead from the project, and where they will from the copy. A project may
// have a million paths in its texts, so each name is only looked up once.
import system
import ./layout { Layout }
import ./places { Place }
import ./plan { Turn }

// A file or a folder, which may be the copy's.
pub type Spot = index of Atlas.spots

// A folder that can't be searched doesn't show what's in it.
pub type Lookup = found(Spot) | missing | denied

type Details {
  place: Place,
  names: Set<List<u8>>?,  // all that's in it, if it was listed
  lookups: Map<List<u8>, Lookup> = Map(),
  lookups_after_copying: Map<List<u8>, Spot?> = Map(),
  counterpart: Spot? = none,
  is_folder: Bool? = none,
}

// It knows the copy from its plan and never looks at it, so a dry run gets the same answers.
pub type Atlas {
  layout: Layout,
  new_paths: Map<Text, Text> = Map(),   // of the files and folders, by their paths in the project
  copied: Set<Text> = Set(),            // the same new paths
  link_ends: Map<Text, Place> = Map(),  // where each link leads in the project, by its new path
  spots: List<Details> = [],
  spots_by_place: Map<Place, Spot> = Map(),
}

pub fn Atlas.new(layout: Layout, turns: [Turn]) -> Atlas {
  var atlas = Atlas { layout }
  atlas.add_copied("", "")
  for turn in turns {
    :move(move) = turn else continue
    match move.entry.kind {
      :file | :folder => atlas.add_copied(move.entry.path, move.new_path)
      :link(trail) if trail.arrives => atlas.link_ends[move.new_path] = trail.end
      else => {}
    }
  }

  atlas
}

fn Atlas.add_copied(edit self, path: Str, new_path: Str) {
  @new_paths[path] = new_path
  @copied.add(new_path)
}

pub fn Atlas.spot_at(edit self, place: Place) -> Spot {
  if @spots_by_place.get(place) is some(known) { return known }

  // Most of what only looks like a path is tried at the root or in the project, and isn't there.
  listed = if place.is_empty() or @layout.is_own(place) { places.names_in(place) } else { none }
  @spots.push(Details {
    place,
    names: listed.map(names => Set.of(names.map(system.raw_name_bytes))),
  })

  spot = Spot.at(@spots, @spots.size - 1)
  @spots_by_place[place] = spot
  spot
}

pub fn Atlas.project_top(edit self) -> Spot { @spot_at(copy @layout.project) }

pub fn Atlas.home(edit self) -> Spot? {
  path = try Env.get("HOME")
  if @look_up(@spot_at([]), path) is :found(spot) { spot } else { none }
}

pub fn Atlas.is_folder(edit self, spot: Spot) -> Bool {
  answer = @spots[spot].is_folder else places.is_folder(@spots[spot].place)
  @spots[spot].is_folder = answer
  answer
}

// Returns the path from a folder down to a place, or none if that's elsewhere.
fn path_below(folder: [Text], place: [Text]) -> Text? {
  if places.is_within(place, folder) { place[folder.size..].join("/") } else { none }
}

// Returns the copy's version of the project's own entry, if it has one, or else the same shared
// part.
pub fn Atlas.counterpart(edit self, spot: Spot) -> Spot? {
  if @spots[spot].counterpart is some(known) { return known }
  other = if path_below(@layout.project, @spots[spot].place) is some(path) {
    @spot_at(places.below(@layout.new_folder, try @new_paths.get(path)))
  } else {
    spot
  }

  @spots[spot].counterpart = other
  other
}

// Returns where a name leads before the copy is made.
pub fn Atlas.look_up(edit self, folder: Spot, name: [u8]) -> Lookup {
  if name.is_empty() or name == ".".bytes { return :found(folder) }
  if @spots[folder].lookups.get(name) is some(known) { return known }
  is_entry = name != "..".bytes and not name.has('/')
  if is_entry and @spots[folder].names?.has(name) == false { return :missing }

  (place, word) = (copy @spots[folder].place, system.decode_file_name(name))
  lookup: Lookup = if word == ".." {
    :found(@spot_at(place[..max(place.size - 1, 0)]))
  } else if places.differs_by_program(place, word) {
    :missing
  } else {
    match places.reach(place, word) {
      :place(real) => :found(@spot_at(real))
      :nowhere => :missing
      :denied => :denied
    }
  }

  @spots[folder].lookups[name] = lookup
  lookup
}

// Returns where a name will lead once the copy is made.
pub fn Atlas.look_up_after_copying(edit self, folder: Spot, name: [u8]) -> Spot? {
  if @spots[folder].lookups_after_copying.get(name) is some(known) { return known }

  word = system.decode_file_name(name)
  place = @spots[folder].place + [word]
  spot: Spot? = if word is not "" | "." | ".."
      and path_below(@layout.new_folder, place) is some(path) {
    if @copied.has(path) {
      @spot_at(place)
    } else {
      @counterpart(@spot_at(try @link_ends.get(path)))
    }
  } else if @look_up(folder, name) is :found(found) {
    found
  } else {
    none
  }

  @spots[folder].lookups_after_copying[name] = spot
  spot
}
