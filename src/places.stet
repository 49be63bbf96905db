// Where paths really lead. A link can name any place, and this is the one module that looks there.
import io
import system

// The names from the root down to something, with no link and no `..` among them.
pub type Place = List<Text>

// Linux takes no path of this many bytes, and no name of more than this.
pub const longest_path = 4096
pub const longest_name = 255

fn parse(real_path: Str) -> Place {
  real_path.split('/').filter(name => not name.is_empty()).map(name => Text(name))
}

pub fn path_text(place: [Text]) -> Text { "/{place.join("/")}" }

pub fn is_within(place: [Text], folder: [Text]) -> Bool {
  folder.size <= place.size and place[..folder.size] == folder
}

// Returns the place that's at the relative `path` below `folder`.
pub fn below(folder: [Text], path: Str) -> Place { folder + parse(path) }

pub fn of(path: Path) -> Place { parse(io.real_path(path)) }

// Returns the place that something made at `path` will have. Its folder has to exist.
pub fn of_new(path: Str) -> Place {
  var trimmed = path
  while trimmed.strip_suffix("/") is some(shorter) { trimmed = shorter }
  (folder, some(name)) = trimmed.cut_last('/') else return below(of("."), trimmed)
  below(of(system.any_path("{folder}/")), name)
}

// One name of a path, the folder that it's looked up in, and where it leads.
pub data Step { name: Text, from: Place, to: Place }

// Past a name that leads nowhere, the steps go where they would if it were a folder.
pub data Trail { is_absolute: Bool, steps: List<Step>, end: Place, arrives: Bool }

// A folder that can't be searched doesn't show whether a path through it leads anywhere.
pub type Reach = place(Place) | nowhere | denied

// Returns where a path leads from the folder `start`.
pub fn reach(start: [Text], path: Str) -> Reach {
  whole_path = if path.starts_with("/") { Text(path) } else { path_text(start + [Text(path)]) }
  real = of(system.any_path(whole_path)) catch e {
    if e.reason is :denied { return :denied }
    if e.reason is :missing | :not_folder | :invalid { return :nowhere }
    fail e
  }

  :place(real)
}

// Follows a path from the folder `start` as the kernel does, so a `..` after a link goes up from
// where the link led.
pub fn follow(start: [Text], path: Str) -> Trail {
  is_absolute = path.starts_with("/")
  var at: Place = if is_absolute { [] } else { start }
  var steps = List<Step>(), arrives = true
  for name in path.trim_prefix("/").split('/') {
    from = copy at
    if name == ".." {
      _ = at.pop()
    } else if name != "." and name != "" {
      if reach(at, name) is :place(real) {
        at = real
      } else {
        at.push(name)
        arrives = false
      }
    }

    steps.push(Step { name, from, to: at })
  }

  Trail { is_absolute, steps, end: at, arrives }
}

// Returns the names of the folders in a folder, and of the links, which may lead to folders. If it
// may not be read, its path is added to `unreadable`.
pub fn folders_in(folder: [Text], edit unreadable: List<Text>) -> List<Text> {
  entries = io.list(system.any_path(path_text(folder))) catch io.Error { reason: :denied, .. } {
    unreadable.push(path_text(folder))
    return []
  }

  entries.filter(entry => entry.stat.kind is :folder | :link).map(entry => entry.name)
}

// Returns true for a name that leads to the files of whichever program follows it.
pub fn differs_by_program(folder: [Text], name: Str) -> Bool {
  [top] = folder else return false
  top == "proc" or (top == "dev" and name is "fd" | "stdin" | "stdout" | "stderr")
}

// Returns none for a file, and for a folder that may not be read.
pub fn names_in(place: [Text]) -> List<Text>? {
  io.list_names(system.any_path(path_text(place))) catch e {
    if e.reason is :denied | :not_folder | :missing | :invalid { return none }
    fail e
  }
}

pub fn is_folder(place: [Text]) -> Bool {
  io.stat(system.any_path(path_text(place)))?.kind == :folder
}

fn last_name(path: Str) -> Str { path.cut_last('/').1 else path }

// Returns the names of all that's below a place, apart from what's in hidden folders.
pub fn names_below(place: [Text], edit unreadable: List<Text>) -> List<Text> {
  top = system.any_path(path_text(place))
  if io.stat(top)?.kind != :folder { return [] }
  entries = io.walk(
    top,
    enter: path => not last_name(path).starts_with("."),
    on_failure: (path, e) => if e.reason is :denied {
      unreadable.push(path_text(below(place, path)))
    } else {
      fail e
    },
  ) catch io.Error { reason: :denied, .. } {
    unreadable.push(path_text(place))
    return []
  }

  entries.map(entry => Text(last_name(entry.name)))
}
