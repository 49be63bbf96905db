// Learns the names of the things around the project: the folders beside it, and the shared parts
// that its links reach.
import ./places
import ./plan { Entry }

pub data Surroundings {
  neighbors: List<Text>,
  shared_names: Set<Text>,  // of files and folders, but for names that the project has too
  unreadable: List<Text>,   // the paths of folders whose names couldn't be learned
}

// Returns a file's name without its extension.
pub fn stem(name: Str) -> Str { name.cut_last('.').0 }

pub fn survey(project: [Text], entries: [Entry]) -> Surroundings {
  var found = Surroundings { neighbors: [], shared_names: Set(), unreadable: [] }
  if project.size > 0 {
    parent = project[..project.size - 1]
    found.neighbors =
      places.folders_in(parent, edit found.unreadable).filter(name => name != project[parent.size])
  }

  var reached = Set<List<Text>>()
  for entry in entries {
    :link(trail) = entry.kind else continue

    // A folder above the project holds more than shared parts, and may be the whole disk.
    is_apart = not places.is_within(trail.end, project) and not places.is_within(project, trail.end)
    if trail.arrives and is_apart { reached.add(trail.end) }
  }

  for place in reached {
    found.shared_names.add(place[place.size - 1])
    found.shared_names.extend(places.names_below(place, edit found.unreadable))
  }

  own_stems = Set.of(
    entries
      .filter(entry => entry.kind is :file | :folder)
      .map(entry => Text(stem(plan.split(entry.path).1)))
  )
  found.shared_names.retain(name => not own_stems.has(stem(name)))
  found
}
