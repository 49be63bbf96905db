// Where the project and its copy are, and what's on each side of the project's edge.
import ./places { Place, Step }
import ./plan
import ./skips { Pattern }

// `patterns` say what of the project is skipped.
pub data Layout { project: Place, new_folder: Place, patterns: List<Pattern> }

pub fn Layout.is_own(self, place: [Text]) -> Bool { places.is_within(place, @project) }

// Returns true for an entry of the project that's skipped or is history, or is inside one that is.
pub fn Layout.is_left_behind(self, place: [Text]) -> Bool {
  if not @is_own(place) or place.size == @project.size { return false }
  names = place[@project.size..]
  names.any(name => plan.is_history(name)) or skips.fate(@patterns, names.join("/")) is not :taken
}

pub fn Layout.enters(self, step: Step) -> Bool { not @is_own(step.from) and @is_own(step.to) }

// A step that stays on one side of the project's edge works in the copy too. So does a step through
// one of the project's own links, since that link is mended in its turn.
pub fn Layout.crosses_edge(self, step: Step) -> Bool {
  @enters(step) or (@is_own(step.from) and step.name == ".." and not @is_own(step.to))
}
