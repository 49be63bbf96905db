// The target that a link gets in the copy.
import ./decider { Decider }
import ./layout { Layout }
import ./places { Place, Step, Trail }

// Returns what stands for a place in the copy: its own version of it, or the same shared part.
fn counterpart(layout: Layout, decider: Decider, place: [Text]) -> Place {
  claim if not layout.is_own(place) { succeeds and result == place }
  claim if succeeds and layout.is_own(place) { places.is_within(result, layout.new_folder) }

  if not layout.is_own(place) { return place }
  layout.new_folder + place[layout.project.size..].map(name => decider.decided_name(name))
}

data Route { levels_up: Size, down: List<Text> }

fn route(from: [Text], to: [Text]) -> Route {
  claim result.levels_up <= from.size and from[..from.size - result.levels_up] + result.down == to

  var common: Size = 0
  while common < from.size and common < to.size and from[common] == to[common] { common += 1 }
  Route { levels_up: from.size - common, down: to[common..] }
}

// A pipe or a device isn't copied either, but no link can pass through one.
fn is_left_behind(layout: Layout, place: [Text]) -> Bool {
  layout.omission(place) is some(:skipped | :history)
}

// The copy has no way out of a folder that's left behind, or through such a link.
fn leaves_uncopied(layout: Layout, step: Step) -> Bool {
  is_entry = step.name is not "" | "." | ".."
  is_left_behind(layout, if is_entry { step.from + [step.name] } else { step.from })
    and not is_left_behind(layout, step.to)
}

// Returns how many of the first steps can't be taken from the copy. The dots that come next count
// too, so that the new target doesn't go down only to come back up.
fn stale_count(layout: Layout, trail: Trail) -> Size {
  claim result <= trail.steps.size

  steps = trail.steps
  last = steps.find_last_where(
    step => layout.crosses_edge(step) or (trail.arrives and leaves_uncopied(layout, step))
  )
  var count = 1 + (last else return 0)
  while count < steps.size and steps[count].name is "" | "." | ".." { count += 1 }
  count
}

// Returns the steps whose names the new target keeps, or renames if they're the project's own.
pub fn kept_steps(layout: Layout, trail: Trail) -> [Step] {
  trail.steps[stale_count(layout, trail)..]
}

// An absolute target stays absolute, and a relative one relative.
pub fn retarget(layout: Layout, decider: Decider, trail: Trail) -> Text {
  stale = trail.steps[..stale_count(layout, trail)]
  var parts = List<Text>()
  if stale.last() is some(last) {
    start: Place = if trail.is_absolute { [] } else { counterpart(layout, decider, stale[0].from) }
    detour = route(start, counterpart(layout, decider, last.to))
    parts = List.filled(detour.levels_up, Text("..")) + detour.down
  }

  for step in kept_steps(layout, trail) {
    parts.push(if layout.is_own(step.from) { decider.decided_name(step.name) } else { step.name })
  }

  if trail.is_absolute {
    places.path_text(parts)
  } else if parts.is_empty() {
    "."
  } else {
    parts.join("/")
  }
}
