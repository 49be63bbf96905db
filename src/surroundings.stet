// Learns the names of the things around the project: the folders beside it, and the shared parts
// that its links reach.
import ./places
import ./plan { Entry }

pub data Surroundings {
  neighbors: List<Text>,
  shared_names: Set<Text>,   // of files and folders, but for names that the project has too
  shared_stems: List<Text>,  // the same with no extensions
  unreadable: List<Text>,    // the paths of folders whose names couldn't be learned
}

// Returns a file's name without its extension.
fn stem(name: Str) -> Str { name.cut_last('.').0 }

pub fn survey(project: [Text], entries: [Entry]) -> Surroundings {
  var found = Surroundings { neighbors: [], shared_names: Set(), shared_stems: [], unreadable: [] }
  if project.size > 0 {
    parent = project[..project.size - 1]
    found.neighbors =
      places.folders_in(parent, edit found.unreadable).filter(name => name != project[parent.size])
  }

  var reached = Set<List<Text>>()
  for entry in entries {
    :link(trail) = entry.kind else continue

    // A folder above the project holds more than shared parts, and may be the whole disk.
    is_apart = not places.is_within(trail.end, project) and not places.is_within(project, trail.end)
    if trail.arrives and is_apart { reached.add(trail.end) }
  }

  for place in reached {
    found.shared_names.add(place[place.size - 1])
    found.shared_names.extend(places.names_below(place, edit found.unreadable))
  }

  // A link is left out here, since it's usually named after the shared part that it leads to.
  own_names =
    entries.filter(entry => entry.kind is :file | :folder).map(entry => plan.split(entry.path).1)
  own_stems = Set.of(own_names.map(name => Text(stem(name))))
  found.shared_stems =
    found.shared_names.map(name => Text(stem(name))).filter(other => not own_stems.has(other))
  found.shared_names =
    found.shared_names.difference(Set.of(entries.map(entry => Text(plan.split(entry.path).1))))
  found
}
