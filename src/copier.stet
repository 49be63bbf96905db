// Makes the copy, which appears whole or not at all.
import file_details
import file_trees
import io
import system { EntryMetadata, TreeOptions, UnpackStep }
import ./atlas { Atlas }
import ./broken_paths
import ./contents
import ./decider { Decider }
import ./destinations { Viewpoint }
import ./known_names { KnownNames }
import ./layout { Layout }
import ./links
import ./outcomes
import ./places { Trail }
import ./plan { Entry, Move, Turn }
import ./report { Report }
import ./texts

pub type Job {
  project: io.Folder,
  layout: Layout,
  decider: Decider,
  renamed_top: Text,
  turns: List<Turn>,
  known_names: KnownNames,
}

pub fn Job.new(
  take project: io.Folder,
  layout: Layout,
  decider: Decider,
  entries: [Entry],
  known_names: KnownNames,
) -> Job {
  top = layout.project.last() else panic("the copy is outside the project, so that isn't the root")
  Job {
    project,
    layout,
    decider,
    renamed_top: decider.renamer.undecided_name(top),
    turns: plan.turns(entries, layout.patterns, decider),
    known_names,
  }
}

// What has still to be written of the current file.
type Pending = nothing | text(List<u8>) | binary(Stream)

type Stream {
  new_path: Text,
  file: io.File,
  opened: io.Stat,
  search: contents.Search,
  at: Size = 0,
}

type Copier { report: Report, atlas: Atlas, turns_done: Size = 0, pending: Pending = :nothing }

fn Copier.new(job: Job, take report: Report) -> Copier {
  Copier { report, atlas: Atlas(job.layout, job.turns) }
}

fn fail_if_changed(file: io.File, opened: io.Stat) {
  if file.stat() != opened { fail file.error(:changed) }
}

// `path` is a text's, in the project.
fn Job.viewpoint(self, path: Str) -> Viewpoint {
  folder = places.below(@layout.project, plan.split(path).0)
  Viewpoint { folder, layout: @layout, known: @known_names, renamed_top: @renamed_top }
}

fn Copier.list_and_rename(edit self, job: Job, move: Move, text: [u8]) -> List<u8> {
  path = move.entry.path
  revision =
    texts.revise(job.decider, job.viewpoint(path), edit @atlas, path, text, edit @report.fitted)
  @report.add_text(move, text, revision.found, revision.broken)
  if revision.has_name_in_other_encoding {
    @report.note(
      move.new_path,
      "a text that still has the old name in it, in another encoding than UTF-8",
    )
  }

  outcomes.apply(text, revision.found)
}

// Only a file whose bytes stay the same keeps its time, so that make rebuilds what has changed.
fn Copier.begin_file(edit self, job: Job, move: Move) -> UnpackStep {
  // No text is renamed until its matches are listed.
  claim before outcomes.apply(text, found) { Report.add_text(_, move, text, found, _) returned _ }

  // The matches that are replaced are the ones that were found and settled before any path was
  // checked.
  claim before Decider.settle(_, _, text, found) { texts.find_matches(_, _, text) returned found }
  claim before outcomes.apply(text, found) { Decider.settle(_, _, text) returned found }
  claim before Report.add_text(_, _, text, found, broken) {
    broken_paths.find(_, _, text, found) returned broken
  }

  file = job.project.open(move.entry.path)
  opened = file.stat()
  var modified: Int? = opened.modified.seconds
  if contents.read_if_text(file) is some(text) {
    fail_if_changed(file, opened)
    renamed = @list_and_rename(job, move, text)
    if renamed != text { modified = none }
    @pending = :text(renamed)
  } else {
    @pending = :binary(Stream { new_path: move.new_path, file, opened, search: contents.Search() })
  }

  :file(move.new_path, EntryMetadata { mode: move.entry.mode, modified })
}

fn Copier.begin_link(edit self, job: Job, move: Move, trail: Trail) -> UnpackStep {
  for step in links.kept_steps(job.layout, trail) {
    name = system.raw_name_bytes(step.name)
    var found = job.decider.renamer.find(name)
    if not job.layout.is_own(step.from) {
      for edit one in found { one.verdict = :shared_part }
    }

    settled = job.decider.settle_name(name, found, edit @report.fitted)
    @report.add_part(move, "target", name, settled)
  }

  if not trail.arrives {
    @report.note(move.new_path, "this link couldn't be followed in the project either")
  } else if job.layout.omission(trail.end) is not none {
    @report.note(move.new_path, "this link leads to something that isn't copied")
  }

  target = links.retarget(job.layout, job.decider, trail)
  plan.check_target(move.new_path, target)
  :link(move.new_path, target, EntryMetadata {})
}

fn Copier.begin(edit self, job: Job, move: Move) -> UnpackStep {
  name = system.raw_name_bytes(plan.split(move.entry.path).1)
  settled = job.decider.settle_name(name, job.decider.renamer.find(name), edit @report.fitted)
  @report.add_part(move, "name", name, settled)
  match move.entry.kind {
    :folder => :folder(move.new_path, EntryMetadata { mode: move.entry.mode })
    :file => @begin_file(job, move)
    :link(trail) => @begin_link(job, move, trail)
    :omitted(why) => {
      @report.note(move.new_path, "not copied: {why.reason}")
      :ignored
    }
  }
}

fn Copier.take_turn(edit self, job: Job, turn: Turn) -> UnpackStep {
  // Nothing is made for what's skipped, and it adds nothing to check.
  claim if turn is not :move(_) { succeeds and result is :ignored }
  claim if turn is not :move(_) { @report.summary() == (old @report).summary() }

  match turn {
    :move(move) => return @begin(job, move)
    :skipped(path) => @report.add_skipped(path)
    :inside_skipped => {}
  }

  :ignored
}

fn Copier.continue_binary(edit self, job: Job, take stream: Stream, edit output: List<u8>) {
  if stream.file.next_at(edit stream.at) is some(chunk) {
    output.extend(chunk)
    stream.search.add(job.decider.renamer, chunk)
    @pending = :binary(stream)
    return
  }

  fail_if_changed(stream.file, stream.opened)
  if stream.search.has_found {
    @report.note(stream.new_path, "a binary file that still has the old name in it")
  }
}

// Returns the next step of building the copy, and adds any bytes of the current file to `output`.
fn Copier.next(edit self, job: Job, edit output: List<u8>) -> UnpackStep {
  match replace(edit @pending, :nothing) {
    :text(text) => output.extend(text)
    :binary(stream) => @continue_binary(job, stream, edit output)
    :nothing => {
      turn = job.turns.get(@turns_done) else return :done
      @turns_done += 1
      return @take_turn(job, turn)
    }
  }

  :bytes
}

// The library's limits are for archives from strangers. A maker's own project has none, and its
// links may lead anywhere.
fn tree_options(project_mode: Int) -> TreeOptions {
  TreeOptions {
    max_total_bytes: Size.largest(),
    max_entries: Size.largest(),
    max_name_bytes: Size.largest(),
    max_depth: Size.largest(),
    special_files: :inside_links_or_reject,
    allow_control_chars: true,
    allow_executable: true,
    mode: 0o600 | (project_mode & 0o066),  // for the top folder, since the rest have their own
  }.any_links()
}

// Reads all that `save` would, and returns the same report.
pub fn rehearse(job: Job, take report: Report) -> Report {
  var copier = Copier(job, report), discarded = List<u8>()
  while copier.next(job, edit discarded) is not :done { discarded.clear() }
  copier.report
}

pub fn save(job: Job, to: Path, take report: Report) -> Report {
  var copier = Copier(job, report)
  options = tree_options(file_details.metadata_of(job.project).mode)
  keep = file_trees.Preserve { times: true, modes: true }

  // This returns the files whose times the disk wouldn't set. Those are merely newer.
  _ = file_trees.save_tree_preserving(
    to,
    options,
    keep,
    none,
    (_, edit output) => copier.next(job, edit output),
  )

  copier.report
}
