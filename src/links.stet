// The target that a link gets in the copy.
import ./places { Place, Step, Trail }
import ./renamer { Renamer }

pub data Layout { project: Place, new_folder: Place }

pub fn Layout.is_own(self, place: [Text]) -> Bool { places.is_within(place, @project) }

// Returns what stands for a place in the copy: its own version of it, or the same shared part.
fn Layout.counterpart(self, renamer: Renamer, place: [Text]) -> Place {
  claim if not @is_own(place) { result == place }
  claim if @is_own(place) { places.is_within(result, @new_folder) }

  if not @is_own(place) { return place }
  @new_folder + place[@project.size..].map(name => renamer.rename_file(name))
}

data Route { levels_up: Size, down: List<Text> }

fn route(from: [Text], to: [Text]) -> Route {
  claim result.levels_up <= from.size and from[..from.size - result.levels_up] + result.down == to

  var common: Size = 0
  while common < from.size and common < to.size and from[common] == to[common] { common += 1 }
  Route { levels_up: from.size - common, down: to[common..] }
}

// A step that stays on one side of the project's edge works in the copy too. So does a step through
// one of the project's own links, since that link is mended in its turn.
fn Layout.crosses_edge(self, step: Step) -> Bool {
  if @is_own(step.from) { step.name == ".." and not @is_own(step.to) } else { @is_own(step.to) }
}

// Returns how many of the first steps can't be taken from the copy. The dots that come next count
// too, so that the new target doesn't go down only to come back up.
fn Layout.stale_count(self, steps: [Step]) -> Size {
  claim result <= steps.size

  var count = 1 + (steps.find_last_where(step => @crosses_edge(step)) else return 0)
  while count < steps.size and steps[count].name is "" | "." | ".." { count += 1 }
  count
}

// Returns the steps whose names the new target keeps, or renames if they're the project's own.
pub fn Layout.kept_steps(self, trail: Trail) -> [Step] { trail.steps[@stale_count(trail.steps)..] }

// An absolute target stays absolute, and a relative one relative.
pub fn Layout.retarget(self, renamer: Renamer, trail: Trail) -> Text {
  stale = trail.steps[..@stale_count(trail.steps)]
  var parts = List<Text>()
  if stale.last() is some(last) {
    start: Place = if trail.is_absolute { [] } else { @counterpart(renamer, stale[0].from) }
    detour = route(start, @counterpart(renamer, last.to))
    parts = List.filled(detour.levels_up, Text("..")) + detour.down
  }

  for step in @kept_steps(trail) {
    parts.push(if @is_own(step.from) { renamer.rename_file(step.name) } else { step.name })
  }

  if trail.is_absolute {
    places.path_text(parts)
  } else if parts.is_empty() {
    "."
  } else {
    parts.join("/")
  }
}
