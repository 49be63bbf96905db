// What the project holds, and the path that each entry gets in the copy.
import file_details
import io
import system
import ./decider { Decider }
import ./places { Place, Trail }
import ./skips { Pattern }

// Why an entry isn't copied.
pub table Omission | reason: Str {
  skipped          | "given to --skip"
  history          | "the old product's history"
  special          | "not a file, a folder or a link"
}

// A skipped entry keeps its own kind, since it still tells what the project has.
pub type Kind = folder | file | link(Trail) | omitted(Omission)

// `path` is relative to the project's top.
pub data Entry { path: Text, kind: Kind, mode: Int }

const history_names: List<Text> = [".git", ".hg", ".svn"]

// Returns a path's folder and its last name.
pub fn split(path: Str) -> (Str, Str) {
  (before, after) = path.cut_last('/')
  if after is some(name) { (before, name) } else { ("", before) }
}

pub fn is_history(path: Str) -> Bool { history_names.has(split(path).1) }

fn entry_at(project: io.Folder, top: Place, path: Str) -> Entry {
  metadata = file_details.metadata_in(project, path) else fail project.error(path, :changed)
  kind: Kind = match metadata.kind {
    _ if is_history(path) => :omitted(:history)
    :folder => :folder
    :file => :file
    :link => {
      target = system.decode_file_name(file_details.link_target_in(project, path))
      :link(places.follow(places.below(top, split(path).0), target))
    }
    else => :omitted(:special)
  }

  // Set-user-ID and set-group-ID aren't passed on, since the copy may have another owner.
  Entry { path, kind, mode: metadata.mode & 0o1777 }
}

// The copy can do without a skipped entry that's locked, or that a build has just removed.
fn fail_unless_skipped(patterns: [Pattern], path: Str, failure: io.Error) {
  is_out_of_reach = failure.reason is :denied | :missing | :not_folder | :changed | :invalid
  if not is_out_of_reach or skips.fate(patterns, path) is :taken { fail failure }
}

// Lists the whole project, with each folder before what's in it. What's skipped is listed too,
// since its names and links help to tell the project's own parts from shared ones.
pub fn list(project: io.Folder, top: Place, patterns: [Pattern]) -> List<Entry> {
  walked = project.walk(
    enter: path => not is_history(path),
    on_failure: (path, e) => fail_unless_skipped(patterns, path, e),
  )

  var entries = List<Entry>()
  for found in walked {
    entry = entry_at(project, top, found.name) catch e {
      fail_unless_skipped(patterns, found.name, e)
      continue
    }

    entries.push(entry)
  }

  entries
}

pub data Move { entry: Entry, new_path: Text }

pub data Collision { first: Text, second: Text, new_path: Text }

// Saving would refuse this too, but a dry run doesn't get that far.
pub type BadName = too_long(Text) | target_too_long(Text) | reserved(Text)

pub fn BadName.message(self) -> Text {
  match self {
    :too_long(path) => "the name {path} is too long"
    :target_too_long(path) => "the target of the link {path} is too long"
    :reserved(path) => "the name {path} is reserved for an unfinished copy"
  }
}

// Fails unless something can be saved under the path's last name.
pub fn check_name(path: Str) {
  name = system.raw_name_bytes(split(path).1)
  if name.size > places.longest_name { fail BadName.too_long(path) }
  if name.starts_with_no_case_ascii(".partial-tree-of-") { fail BadName.reserved(path) }
}

pub fn check_target(link_path: Str, target: Str) {
  if system.raw_name_bytes(target).size >= places.longest_path {
    fail BadName.target_too_long(link_path)
  }
}

// What's done about an entry when its turn comes. A skipped one gets no new name.
pub type Turn = move(Move) | skipped(path: Text) | inside_skipped

// Fails if two entries would get the same path, or if one can't have its new name.
pub fn turns(entries: [Entry], patterns: [Pattern], decider: Decider) -> List<Turn> {
  claim if succeeds {
    result.size == entries.size and every i, entry in entries {
      match skips.fate(patterns, entry.path) {
        :taken => result[i] is :move(move) and move.entry == entry
        :skipped => result[i] == :skipped(entry.path)
        :inside_skipped => result[i] is :inside_skipped
      }
    }
  }

  claim if succeeds {
    every i in 0..result.size {
      every j in 0..i {
        if result[i] is :move(one) and result[j] is :move(other) { one.new_path != other.new_path }
      }
    }
  }

  var planned = List<Turn>(), old_paths = Map<Text, Text>()
  for entry in entries {
    match skips.fate(patterns, entry.path) {
      :skipped => planned.push(:skipped(entry.path))
      :inside_skipped => planned.push(:inside_skipped)
      :taken => {
        path = entry.path.split('/').map(name => decider.decided_name(name)).join("/")
        if old_paths.get(path) is some(first) {
          fail Collision { first, second: entry.path, new_path: path }
        }

        if entry.kind is not :omitted(_) { check_name(path) }
        old_paths[path] = entry.path
        planned.push(:move(Move { entry, new_path: path }))
      }
    }
  }

  planned
}
