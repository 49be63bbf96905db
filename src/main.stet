// reclone PROJECT COPY --from OLD --to NEW
import cli
import error
import io
import sockets
import system
import unicode
import ./changes
import ./copier
import ./decider { Decider }
import ./decisions { Decisions }
import ./layout { Layout }
import ./names { Name }
import ./places
import ./plan
import ./renamer { Pair, Renamer }
import ./report { Report }
import ./skips { Pattern }
import ./surroundings

// Copies a project folder under a new name.
data Options {
  project: cli.File,
  new_folder: cli.File,
  from: Text,                // the old name, such as "Wave Folder"
  to: Text,                  // the new name, such as "Ring Mod"
  also: List<(Text, Text)>,  // an abbreviation and what it becomes, such as wfold=rmod
  keep: List<Text>,          // a name to leave alone, such as "Wave Folder Pro"
  skip: List<Text>,          // a name or a path not to copy, such as build or "*.o"
  dry_run: Bool,             // print the list, and copy nothing
  all: Bool,                 // list the certain matches too, and what's skipped
  sheet: Bool,               // print a line to edit for each term and reason, and copy nothing
  decide: cli.File?,         // settle the matches as an edited sheet says
}

Options is cli.Cli {
  project as "PROJECT",
  new_folder as "COPY",
  from as "--from OLD",
  to as "--to NEW",
  also as "--also OLD=NEW",
  keep as "--keep NAME",
  skip as "--skip PATTERN",
  dry_run as "-n --dry-run",
  decide as "--decide FILE"
}

fn Options.copies_nothing(self) -> Bool { @dry_run or @sheet }

fn Options.decision_place(self, line_number: Int) -> Text {
  file = @decide else panic("every decision comes from the file")
  "{file.text()}:{line_number}"
}

// The command line asks for something that can't be done.
type Refusal { message: Text }

fn read_name(typed: Str) -> Name {
  names.parse(typed) else fail Refusal { message: "the name \"{typed}\" has no letter or digit" }
}

// Other punctuation would be lost, since a replacement takes its separators from the text.
fn read_new_name(typed: Str) -> Name {
  name = read_name(typed)
  if name.words.map(word => word.typed).join("")
      != typed.split_in(name_separators).list().join("") {
    fail Refusal {
      message: "the new name \"{typed}\" may only have letters, digits, spaces, - _ and .",
    }
  }

  name
}

const name_separators = ascii_set(" -_.")

fn read_pair(from: Str, to: Str) -> Pair {
  Pair { old_name: read_name(from), new_name: read_new_name(to) }
}

// Returns the pair with its accents joined to their letters, and then with them apart if it has
// any.
fn read_forms(from: Str, to: Str) -> List<Pair> {
  joined = read_pair(unicode.nfc(from), unicode.nfc(to))
  apart = read_pair(unicode.nfd(from), unicode.nfd(to))
  if apart.old_name.key() == joined.old_name.key() { [joined] } else { [joined, apart] }
}

fn read_renamer(options: Options) -> Renamer {
  full = read_forms(options.from, options.to)
  var others = List<Pair>()
  for (short, new_short) in options.also { others.append(read_forms(short, new_short)) }
  var renamer = Renamer(full[0], others + full[1..])
  for kept in options.keep { renamer.keep(read_name(kept)) }
  renamer
}

fn read_pattern(typed: Str) -> Pattern {
  skips.parse(typed)
    else fail Refusal { message: "the pattern \"{typed}\" can't be empty or begin with /" }
}

fn read_decisions(options: Options, renamer: Renamer) -> Decisions {
  file = options.decide else return Decisions()
  decisions.parse(io.reader(file.path()).read_all(), changes.can_change_parted(renamer))
}

fn run(options: Options) -> Report {
  claim if options.dry_run or options.sheet { copier.save never called }
  claim never uses files except [files.read, copier.save]

  var renamer = read_renamer(options)
  patterns = options.skip.map(typed => read_pattern(typed))
  decided = read_decisions(options, renamer)
  (from, to) = (options.project.path(), options.new_folder.path())
  project = io.Folder.open_to_read(from)
  if io.exists(to) { fail io.error(to, :exists) }
  (top, new_top) = (places.of(from), places.of_new(options.new_folder.text()))
  if places.is_within(new_top, top) {
    fail Refusal { message: "the copy can't be inside the project" }
  }

  plan.check_name(places.path_text(new_top))
  entries = plan.list(project, top, patterns)
  around = surroundings.survey(top, entries)
  for name in around.neighbors { renamer.learn(name, :longer_name) }
  for name in around.shared_stems { renamer.learn(name, :shared_part) }

  var report = Report(lists_all: options.all, has_sheet: options.sheet)
  for path in around.unreadable {
    report.note(path, "can't be read, so its names weren't learned")
  }

  decider = Decider { renamer, decisions: decided }
  layout = Layout(top, new_top, patterns, entries)
  job = copier.Job(project, layout, decider, entries, around.known_names)
  report = if options.copies_nothing() {
    copier.rehearse(job, report)
  } else {
    copier.save(job, to, report)
  }

  for number in decider.decisions.unused_lines(report.fitted) {
    report.note(options.decision_place(number), "this decision fits no match")
  }

  report
}

fn say(exit_code: u8, message: Str) -> u8 {
  io.report(exit_code, "reclone: {system.unquoted_line(message)}")
}

fn run_and_print(options: Options) -> u8 {
  report = run(options) catch e {
    return match e {
      Refusal(refusal) => say(2, refusal.message)
      decisions.BadLine(bad) =>
        say(2, "{options.decision_place(bad.number)}: {bad.problem.message}")
      plan.Collision(both) =>
        say(1, "{both.first} and {both.second} would both become {both.new_path}")
      plan.BadName(bad) => say(1, bad.message())
      io.Error(failure) => say(1, failure.unquoted())
      error.Error(failure) => say(1, "can't save the copy: {failure.operator_message()}")
    }
  }

  outcome = if options.copies_nothing() { "would make" } else { "made" }
  summary = "{outcome} {options.new_folder.text()}: {report.summary()}"
  lines = report.sheet?.lines() else report.lines
  io.write_stdout(lines.map(line => "{line}\n").join("")) catch e {
    return say(3, "{summary}, but the list was lost: {e.unquoted()}")
  }

  say(0, summary)
}

fn main() -> u8 {
  options = cli.read<Options>("reclone") catch e { return cli.report(e) }

  // A signal cancels the save, which then removes its unfinished folder.
  (exit_code, received) =
    sockets.until_signal([:int, :term, :hup], 30s, () => run_and_print(options))
  if received is some(signal) { Signals.exit_with_signal(signal) }
  exit_code
}
