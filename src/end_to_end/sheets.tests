// What's on the sheet, and what any sheet does once it's given back.
import file_details
import io
import system
import server/scenarios { CommandResult, read_file, run_command, write_file }
import ../main { clone, decide, files_below, match_count, wave_to_ring, with_files, with_firmware }
import ./drawn_paths { scraps }

test "the sheet has a line for each term and reason, and nothing is copied" with scenarios {
  with_firmware(() => {
    expect run_command("{clone} --sheet") == CommandResult {
      stdout: """
        leave "DWAVE_FOLDER": inside a longer word # 1, first at Makefile:1
        leave "DWF_REV": inside a longer word # 1, first at Makefile:1
        leave "libwavefolder": inside a longer word # 2, first at Makefile:2
        leave "WAVE<br>FOLDER": its words may only meet by chance # 1, first at panel.svg:1
        change "WF_PIN": taken for the name's initials # 3, first at src/wavefolder.h:1
        change "WF_REV": taken for the name's initials # 1, first at src/wavefolder.h:2
        leave "wavefolder2": inside a longer word # 1, first at wavefolder2.txt:name

        """,
      stderr: "reclone: would make new: 8 replacements, 10 to check\n",
    }

    expect files_below("new") == []
  })
}

test "the sheet has only matches, and none that's kept" with scenarios {
  padding = "x".repeat(24)
  text = "Wave Folder Pro ../old/a\néy{padding}wavefolder{padding}y éwavefolder-é\nWave\nFolder"
  with_files([("old/a", text), ("old/.git/HEAD", ""), ("old/b", "\u{0}wavefolder")], () => {
    file_details.make_symlink("wavefolder", "old/wave_folder\n")
    expect run_command("{clone} --sheet --all --keep wave-folder-pro").stdout == """
      leave "{padding}wavefolder{padding}": inside a longer word # 1, first at a:2
      leave "wavefolder": inside a longer word # 1, first at a:2
      leave "Wave\\nFolder": its words may only meet by chance # 1, first at a:3
      change "wave_folder": the name # 1, first at wave_folder\\n:name
      change "wavefolder": the name # 1, first at wave_folder\\n:target

      """
  })
}

test "a settled match is off the sheet, and --all adds the certain ones" with scenarios {
  text = """
    Wave Folder Pro and other wavefolders
    ../shared/wavefolder.h
    $PARTS/wavefolder.h
    wavefolder, WaveFolderCore and wavefolder
    rm -r ../old/build
    Wavefolders
    """

  decided = "leave \"wavefolders\": inside a longer word\nleave \"unused\": the name"
  with_files([("shared/wavefolder.h", ""), ("old/a.txt", text), ("d.txt", decided)], () => {
    expect run_command("{decide} --sheet --all --keep 'Wave Folder Pro'").stdout == """
      leave "wavefolder": it names a shared part # 1, first at a.txt:2
      change "wavefolder": a path that can't be followed # 1, first at a.txt:3
      change "wavefolder": the name # 2, first at a.txt:4
      change "WaveFolderCore": the name # 1, first at a.txt:4
      leave "Wavefolders": inside a longer word # 1, first at a.txt:6

      """
  })
}

const name_scraps: List<Text> = [
  "Wave", "Folder", "wave", "folder", "lib", "-D", "_", ", ", " Pro", "2",
]

type AnyScrap = Int where 0 <= it < scraps.size + name_scraps.size

// Makes a project with a jumble for its text, and for a name that a link leads to.
fn with_jumble(drawn: [AnyScrap], scene: fn()) {
  text = drawn.map(scrap => (scraps + name_scraps)[scrap]).join("")
  name = "a {text.replace("/", "").first_bytes(60)}"
  with_files([("shared/wavefolder", ""), ("wave-folder-pro/a", ""), ("old/user", text)], () => {
    write_file("old/{name}", "reached")
    file_details.make_symlink(system.any_path(name), "old/link")
    scene()
  })
}

test "an unedited sheet gives the same copy as no sheet, and leaves no match on the list" (
  drawn: List<AnyScrap>,
  has_all: Bool,
) with scenarios {
  set_time_limit(120s)
  options = "{wave_to_ring} --keep lib-wave-folder"
  with_jumble(drawn, () => {
    write_file(
      "d.txt",
      run_command("old new {options} --sheet {if has_all { "--all" } else { "" }}").stdout,
    )
    expect run_command("old a {options}").exit_code == 0
    settled = run_command("old b {options} --decide d.txt")
    expect settled.exit_code == 0 and match_count(settled.stdout) == 0
    expect read_file("b/user") == read_file("a/user")
    expect files_below("b/").map(path => path[1..]) == files_below("a/").map(path => path[1..])
    expect file_details.link_target("b/link") == file_details.link_target("a/link")
  })
}

test "however a sheet's verbs are turned, each line fits, a link holds, and a dry run agrees" (
  drawn: List<AnyScrap>,
  turns: u16,
) with scenarios {
  set_time_limit(120s)
  with_jumble(drawn, () => {
    var decided = ""
    for index, line in run_command("{clone} --sheet --all").stdout.lines() {
      can_change = not line.contains("shared part #") and not line.contains("short for the name #")
      verb = if can_change and ((turns >> (index % 16)) & 1) == 0 { "change" } else { "leave" }
      decided.add("{verb} {line.cut(' ').1 else ""}\n")
    }

    write_file("d.txt", decided)
    (rehearsal, real) = (run_command("{decide} -n"), run_command(decide))
    expect real.exit_code == 0 and real.stdout == rehearsal.stdout
    expect not real.stdout.contains("fits no match")
    expect io.read_text("new/link") == "reached"
  })
}
