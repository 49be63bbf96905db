// The target that a link gets in the copy.
import ./decider { Decider }
import ./places { Place, Step, Trail }
import ./plan
import ./skips { Pattern }

// `patterns` say what of the project is skipped.
pub data Layout { project: Place, new_folder: Place, patterns: List<Pattern> }

pub fn Layout.is_own(self, place: [Text]) -> Bool { places.is_within(place, @project) }

// Returns true for an entry of the project that's skipped or is history, or is inside one that is.
pub fn Layout.is_left_behind(self, place: [Text]) -> Bool {
  if not @is_own(place) or place.size == @project.size { return false }
  names = place[@project.size..]
  names.any(name => plan.is_history(name)) or skips.fate(@patterns, names.join("/")) is not :taken
}

// Returns what stands for a place in the copy: its own version of it, or the same shared part.
fn Layout.counterpart(self, decider: Decider, place: [Text]) -> Place {
  claim if not @is_own(place) { succeeds and result == place }
  claim if succeeds and @is_own(place) { places.is_within(result, @new_folder) }

  if not @is_own(place) { return place }
  @new_folder + place[@project.size..].map(name => decider.rename_file(name))
}

data Route { levels_up: Size, down: List<Text> }

fn route(from: [Text], to: [Text]) -> Route {
  claim result.levels_up <= from.size and from[..from.size - result.levels_up] + result.down == to

  var common: Size = 0
  while common < from.size and common < to.size and from[common] == to[common] { common += 1 }
  Route { levels_up: from.size - common, down: to[common..] }
}

fn Layout.enters(self, step: Step) -> Bool { not @is_own(step.from) and @is_own(step.to) }

// A step that stays on one side of the project's edge works in the copy too. So does a step through
// one of the project's own links, since that link is mended in its turn.
fn Layout.crosses_edge(self, step: Step) -> Bool {
  @enters(step) or (@is_own(step.from) and step.name == ".." and not @is_own(step.to))
}

// The copy has no way out of a folder that's left behind, or through such a link.
fn Layout.leaves_uncopied(self, step: Step) -> Bool {
  is_entry = step.name is not "" | "." | ".."
  @is_left_behind(if is_entry { step.from + [step.name] } else { step.from })
    and not @is_left_behind(step.to)
}

// Returns how many of the first steps can't be taken from the copy. The dots that come next count
// too, so that the new target doesn't go down only to come back up.
fn Layout.stale_count(self, trail: Trail) -> Size {
  claim result <= trail.steps.size

  steps = trail.steps
  last =
    steps.find_last_where(step => @crosses_edge(step) or (trail.arrives and @leaves_uncopied(step)))
  var count = 1 + (last else return 0)
  while count < steps.size and steps[count].name is "" | "." | ".." { count += 1 }
  count
}

// Returns the steps whose names the new target keeps, or renames if they're the project's own.
pub fn Layout.kept_steps(self, trail: Trail) -> [Step] { trail.steps[@stale_count(trail)..] }

// An absolute target stays absolute, and a relative one relative.
pub fn Layout.retarget(self, decider: Decider, trail: Trail) -> Text {
  stale = trail.steps[..@stale_count(trail)]
  var parts = List<Text>()
  if stale.last() is some(last) {
    start: Place = if trail.is_absolute { [] } else { @counterpart(decider, stale[0].from) }
    detour = route(start, @counterpart(decider, last.to))
    parts = List.filled(detour.levels_up, Text("..")) + detour.down
  }

  for step in @kept_steps(trail) {
    parts.push(if @is_own(step.from) { decider.rename_file(step.name) } else { step.name })
  }

  if trail.is_absolute {
    places.path_text(parts)
  } else if parts.is_empty() {
    "."
  } else {
    parts.join("/")
  }
}

// Returns where a place would be for the copy, if nothing in the project were renamed.
fn Layout.moved(self, place: [Text]) -> Place {
  if @is_own(place) { @new_folder + place[@project.size..] } else { place }
}

// A path in a text isn't mended as a link is, so the project's folder just becomes `renamed_top` in
// it. Returns true if one that comes into the project from outside then misses the copy.
pub fn Layout.goes_astray(self, renamed_top: Str, trail: Trail) -> Bool {
  if not trail.steps.any(step => @enters(step)) { return false }
  var at: Place = if trail.is_absolute { [] } else { @moved(trail.steps[0].from) }
  for step in trail.steps {
    if not @crosses_edge(step) and at == @moved(step.from) {
      at = @moved(step.to)
    } else if step.name == ".." {
      _ = at.pop()
    } else if step.from + [step.name] == @project {
      at.push(renamed_top)
    } else if step.name is not "" | "." {
      at.push(step.name)
    }
  }

  at != @moved(trail.end)
}
