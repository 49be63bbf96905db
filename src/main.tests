// The helpers of the tests in end_to_end/, which run the real main on a simulated machine. They're
// here because only this file can name main.
import file_details
import server/scenarios { CommandResult, main_host, run_command, write_file }

pub const wave_to_ring = "--from wave-folder --to ring-mod"
pub const clone = "old new {wave_to_ring}"
pub const decide = "{clone} --decide d.txt"

// Runs a scene on a machine that has these files. Its commands run in /here.
pub fn with_files(files: [(Str, Str)], scene: fn()) {
  scenarios.run(main, autostart: false, () => {
    for (path, text) in files { write_file(path, text) }
    scene()
  })
}

// The project has one file, with three certain matches.
pub fn with_project(scene: fn()) {
  with_files([("old/wave_folder/WaveFolder.h", "#define WAVE_FOLDER_H\n")], scene)
}

// The project has files that are named as shared ones are.
pub fn with_namesakes(scene: fn()) {
  with_project(() => {
    for path in [
      "shared/wavefolder.h",
      "shared/my%20Wave%20Folder.svg",
      "shared/notes",
      "old parts/wavefolder.h",
      "old/shared/wavefolder.h",
      "old/my wavefolder.h",
    ] {
      write_file(path, "")
    }

    scene()
  })
}

// Makes a shared folder with the given mode, for a project that has this text.
pub fn with_locked_folder(mode: Int, text: Str, scene: fn()) {
  with_project(() => {
    write_file("shared/dsp/wavefolder.h", "")
    write_file("old/user", text)
    file_details.chmod("shared", mode)
    scene()
  })
}

// The project has matches of many kinds to decide.
pub fn with_firmware(scene: fn()) {
  makefile = """
    FLAGS = -DWAVE_FOLDER -DWF_REV=2
    libwavefolder.a: wavefolder.o
    \tar rc libwavefolder.a wavefolder.o
    """

  with_files(
    [
      ("old/Makefile", makefile),
      ("old/panel.svg", "<text>WAVE<br>FOLDER</text>\n"),
      (
        "old/src/wavefolder.h",
        "#define WF_PIN 3\nWaveFolderCore core(WF_PIN, WF_PIN-1, WF_REV);\n",
      ),
      ("old/wavefolder2.txt", "no name here\n"),
    ],
    scene,
  )
}

pub fn files_below(folder: Str) -> List<Text> {
  main_host().edit_disk(disk => disk.files.keys().filter(path => path.starts_with(folder)).sorted())
}

pub fn failure(exit_code: Int, message: Str) -> CommandResult {
  CommandResult { exit_code, stderr: "reclone: {message}\n" }
}

pub const change_library = "change \"libwavefolder\": inside a longer word\n"

// Saves a command's sheet as d.txt, with each `leave` turned to `change`.
pub fn change_all_on_sheet(command: Str) {
  write_file("d.txt", run_command("{command} --sheet").stdout.replace("leave ", "change "))
}

pub const shared_part = "it names a shared part"
pub const unfollowed = "a path that can't be followed"
pub const astray = "a path through the old module's folder, which won't reach the copy"

pub fn left_line(place: Str, spelling: Str, reason: Str) -> Text {
  "{place}: left \"{spelling}\": {reason}\n"
}

pub fn shared_line(place: Str, spelling: Str) -> Text { left_line(place, spelling, shared_part) }

pub fn broken_line(place: Str, path: Str) -> Text {
  left_line(place, path, "this path won't reach the right place from the copy")
}

pub fn expect_one_line(listed: Str, reason: Str) {
  expect listed.lines().size == 1 and listed.ends_with(": {reason}\n")
}

// Counts the lines of a list, less those about broken paths.
pub fn match_count(listed: Str) -> Size {
  listed.lines().count(line => not line.ends_with("the right place from the copy"))
}

// Puts a line at `path` in the project, and returns what the list says of its last match.
pub fn last_reason(line: Str, path: Str = "user") -> Text {
  write_file("old/{path}", line)
  listed = run_command("HOME=/here {clone} --all -n").stdout.lines()
  entry = listed.last_where(one => one.starts_with("{path}:1: ")) else panic("it has a match")
  entry.cut_last(':').1?.trim() else panic("a line of the list has a reason")
}
