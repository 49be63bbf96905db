// Learns the names of the things around the project: the folders beside it, and the shared parts
// that its links reach.
import ./known_names { KnownNames }
import ./places
import ./plan { Entry }

pub data Surroundings {
  neighbors: List<Text>,
  known_names: KnownNames,
  shared_stems: List<Text>,  // the names that only shared parts have, with no extensions
  unreadable: List<Text>,    // the paths of folders whose names couldn't be learned
}

// Returns a file's name without its extension.
fn stem(name: Str) -> Str { name.cut_last('.').0 }

pub fn survey(project: [Text], entries: [Entry]) -> Surroundings {
  var neighbors = List<Text>(), shared_names = Set<Text>(), unreadable = List<Text>()
  if project.size > 0 {
    parent = project[..project.size - 1]
    neighbors =
      places.folders_in(parent, edit unreadable).filter(name => name != project[parent.size])
  }

  var reached = Set<List<Text>>()
  for entry in entries {
    :link(trail) = entry.kind else continue

    // A folder above the project holds more than shared parts, and may be the whole disk.
    is_apart = not places.is_within(trail.end, project) and not places.is_within(project, trail.end)
    if trail.arrives and is_apart { reached.add(trail.end) }
  }

  for place in reached {
    shared_names.add(place[place.size - 1])
    shared_names.extend(places.names_below(place, edit unreadable))
  }

  // A link is left out here, since it's usually named after the shared part that it leads to.
  own_names =
    entries.filter(entry => entry.kind is :file | :folder).map(entry => plan.split(entry.path).1)
  own_stems = Set.of(own_names.map(name => Text(stem(name))))
  own = Set.of(entries.map(entry => Text(plan.split(entry.path).1)))
  Surroundings {
    neighbors,
    known_names: KnownNames { own, shared: shared_names.difference(own) },
    shared_stems: shared_names
      .map(name => Text(stem(name)))
      .filter(other => not own_stems.has(other)),
    unreadable,
  }
}
