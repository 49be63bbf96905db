// Where the project and its copy are, and what of the project the copy lacks.
import ./places { Place, Step }
import ./plan { Entry, Omission }
import ./skips { Pattern }

pub type Layout {
  pub readonly project: Place,
  pub readonly new_folder: Place,
  pub readonly patterns: List<Pattern>,  // of what's skipped
  special_paths: Set<Text>,              // of the project's pipes, sockets and devices
}

pub fn Layout.new(
  project: Place,
  new_folder: Place,
  patterns: List<Pattern>,
  entries: [Entry],
) -> Layout {
  special = entries.filter(entry => entry.kind is :omitted(:special))
  Layout { project, new_folder, patterns, special_paths: Set.of(special.map(entry => entry.path)) }
}

pub fn Layout.is_own(self, place: [Text]) -> Bool { places.is_within(place, @project) }

// Returns why the copy lacks a place, if it's an entry of the project's that isn't copied, or is
// inside one.
pub fn Layout.omission(self, place: [Text]) -> Omission? {
  if not @is_own(place) or place.size == @project.size { return none }
  names = place[@project.size..]
  if names.any(name => plan.is_history(name)) { return :history }
  path = names.join("/")
  if skips.fate(@patterns, path) is not :taken { return :skipped }
  if @special_paths.has(path) { :special } else { none }
}

pub fn Layout.enters(self, step: Step) -> Bool { not @is_own(step.from) and @is_own(step.to) }

// A step that stays on one side of the project's edge works in the copy too. So does a step through
// one of the project's own links, since that link is mended in its turn.
pub fn Layout.crosses_edge(self, step: Step) -> Bool {
  @enters(step) or (@is_own(step.from) and step.name == ".." and not @is_own(step.to))
}
