// What decisions do to texts, names, links and paths.
import file_details
import server/scenarios { CommandResult, read_file, run_command, write_file }
import ../decisions
import ../main {
  astray, broken_line, change_all_on_sheet, change_library, clone, decide, expect_one_line, failure,
  files_below, shared_line, shared_part, wave_to_ring, with_files, with_firmware,
  with_locked_folder, with_project,
}
import ./drawn_paths { DrawnPath }

test "each term is decided once, in text and in names" with scenarios {
  decided = """
    # the firmware
    change "DWAVE_FOLDER": inside a longer word # 1, first at Makefile:1
    change "DWF_REV": inside a longer word
    change "libwavefolder": inside a longer word

    change "WAVE<br>FOLDER": its words may only meet by chance
    leave "WF_PIN": taken for the name's initials
    leave "WaveFolderCore": the name
    change "wavefolder2": inside a longer word
    """

  with_firmware(() => {
    write_file("d.txt", decided)
    expect run_command("{decide} --all") == CommandResult {
      stdout: """
        Makefile:1: changed "-DWAVE_FOLDER" to "-DRING_MOD": as decided
        Makefile:1: changed "-DWF_REV" to "-DRM_REV": as decided
        Makefile:2: changed "libwavefolder" to "libringmod": as decided
        Makefile:2: changed "wavefolder" to "ringmod": the name
        Makefile:3: changed "libwavefolder" to "libringmod": as decided
        Makefile:3: changed "wavefolder" to "ringmod": the name
        panel.svg:1: changed "WAVE<br>FOLDER" to "RING<br>MOD": as decided
        src/ringmod.h:name: changed "wavefolder" to "ringmod": the name
        src/ringmod.h:1: left "WF_PIN": as decided
        src/ringmod.h:2: left "WaveFolderCore": as decided
        src/ringmod.h:2: left "WF_PIN": as decided
        src/ringmod.h:2: left "WF_PIN-1": as decided
        src/ringmod.h:2: changed "WF_REV" to "RM_REV": taken for the name's initials
        ringmod2.txt:name: changed "wavefolder2" to "ringmod2": as decided

        """,
      stderr: "reclone: made new: 10 replacements, 1 to check\n",
    }

    expect read_file("new/panel.svg") == "<text>RING<br>MOD</text>\n"
    expect read_file("new/src/ringmod.h")
      == "#define WF_PIN 3\nWaveFolderCore core(WF_PIN, WF_PIN-1, RM_REV);\n"
  })
}

test "a certain match can be left in text, names and link targets" with scenarios {
  decided = """
    leave "wavefolder": the name
    change "WF_PIN": taken for the name's initials
    leave "WF_LED": taken for the name's initials
    leave "Wave Folder Pro": given to --keep
    """

  text = "wavefolder WaveFolder WF_PIN Wave Folder Pro"
  with_files([("old/wavefolder.h", text), ("d.txt", decided)], () => {
    file_details.make_symlink("wavefolder.h", "old/WaveFolder.h")
    expect run_command("{decide} --keep wave-folder-pro") == CommandResult {
      stdout: "d.txt:3: this decision fits no match\nd.txt:4: this decision fits no match\n",
      stderr: "reclone: made new: 3 replacements, 2 to check\n",
    }

    expect read_file("new/wavefolder.h") == "wavefolder RingMod RM_PIN Wave Folder Pro"
    expect file_details.link_target("new/RingMod.h") == "wavefolder.h".bytes
  })
}

test "nothing is listed or copied if a decision can't be followed" with scenarios {
  initials = `"WF_PIN": taken for the name's initials`
  (decided, number, problem) = each(
    ("change {initials}\n# or else\nleave {initials}\n", 3, decisions.Problem.opposite),
    ("\nchange \"wavefolder\": it names a shared part\n", 2, decisions.Problem.shared_part),
    ("change \"wfold\": it may be short for the name", 1, decisions.Problem.clipped),
    ("change \"Wave, Folder\": its words may only meet by chance", 1, decisions.Problem.word_count),
    ("leave \"WF_PIN\": initials", 1, decisions.Problem.unknown_reason),
    ("keep {initials}", 1, decisions.Problem.other_form),
  )

  with_files([("old/a.txt", "WF_PIN\n"), ("d.txt", decided)], () => {
    expect run_command("old new --from wave-folder --to orb --decide d.txt")
      == failure(2, "d.txt:{number}: {problem.message}")
    expect files_below("new") == []
  })
}

test "nothing is copied if the decisions can't be read" with scenarios {
  with_project(() => {
    expect run_command(decide) == failure(1, "d.txt: no such file or folder")
    expect run_command("{clone} --decide old").exit_code == 1
    expect files_below("new") == []
  })
}

test "the narrowest place wins, and a place covers only text" with scenarios {
  decided = """
    doc/wavefolder.md:2: change "wf": it may be the name's initials
    change "wf": it may be the name's initials
    doc: leave "wf": it may be the name's initials
    doc: leave "wavefolder": the name
    leave "WF_LED": taken for the name's initials
    """

  with_files([("d.txt", decided), ("old/a.c", "int wf;\n"), ("old/docs.txt", "wf four\n")], () => {
    write_file("old/doc/wavefolder.md", "wf one\nwf two\n")
    write_file("old/doc/z.md", "wf three\n")
    expect run_command("{decide} --all").stdout == """
      a.c:1: changed "wf" to "rm": as decided
      doc/ringmod.md:name: changed "wavefolder" to "ringmod": the name
      doc/ringmod.md:1: left "wf": as decided
      doc/ringmod.md:2: changed "wf" to "rm": as decided
      doc/z.md:1: left "wf": as decided
      docs.txt:1: changed "wf" to "rm": as decided
      d.txt:4: this decision fits no match
      d.txt:5: this decision fits no match

      """
    expect read_file("new/doc/ringmod.md") == "wf one\nrm two\n"
  })
}

test "paths are checked against the copy as decided" with scenarios {
  text = """
    ld libwavefolder.a
    ld ../shared/libwavefolder.a
    cc ../old/src/wavefolder.c
    cc -DWF_REV -DWFI
    """

  is_settled = each(false, true)
  decided = change_library
    + "change \"wavefolder\": {astray}\ndoc/b.txt: leave \"wavefolder\": the name\n"
    + if is_settled { `leave "libwavefolder": it names a shared part` } else { "" }
  with_files([("d.txt", decided), ("old/a.txt", text), ("shared/libwavefolder.a", "")], () => {
    for path in ["old/libwavefolder.a", "old/src/wavefolder.c"] { write_file(path, "") }
    write_file("old/doc/b.txt", "see ../src/wavefolder.c\nsee ../libwavefolder.a\n")
    expect run_command(decide).stdout
      == (if is_settled { "" } else { shared_line("a.txt:2", "/shared/libwavefolder") })
        + broken_line("a.txt:3", "../old/src/wavefolder.c")
        + "a.txt:4: left \"-DWF_REV\": inside a longer word\n"
        + broken_line("doc/b.txt:1", "../src/wavefolder.c")
    expect read_file("new/a.txt")
      == text.replace("ld libwavefolder", "ld libringmod").replace("/wavefolder", "/ringmod")
    expect read_file("new/doc/b.txt") == "see ../src/wavefolder.c\nsee ../libringmod.a\n"
  })
}

test "a decision about the project folder's name changes no other match's reason" with scenarios {
  with_files([("d.txt", change_library), ("libwavefolder/wavefolder.c", "")], () => {
    write_file("libwavefolder/user", "../libwavefolder/wavefolder.c")
    expect run_command("libwavefolder libringmod {wave_to_ring} --decide d.txt").stdout
      == "user:1: changed \"/libwavefolder/wavefolder\" to \"/libwavefolder/ringmod\": {astray}\n"
    expect read_file("libringmod/user") == "../libringmod/ringmod.c"
  })
}

test "however a path to a shared part is written, no decision renames it" (drawn: DrawnPath)
    with scenarios {
  set_time_limit(120s)
  file = drawn.file("shared", "libwavefolder")
  line = drawn.line("../{file}")
  with_files([(file, ""), ("old/src/user", line)], () => {
    change_all_on_sheet(clone)
    expect_one_line(run_command(decide).stdout, shared_part)
    expect read_file("new/src/user") == line
  })
}

test "a changed match in a folder that can't be read takes another decision" with scenarios {
  (reason, is_sure) = ("a path into a folder that can't be read", each(false, true))
  with_locked_folder(0o000, "../shared/libwavefolder.a", () => {
    write_file(
      "d.txt",
      change_library + if is_sure { "change \"libwavefolder\": {reason}" } else { "" },
    )
    expect run_command(decide).stdout
      == if is_sure { "" } else { "user:1: left \"/shared/libwavefolder\": {reason}\n" }
    expect read_file("new/user")
      == "../shared/lib{if is_sure { "ringmod" } else { "wavefolder" }}.a"
  })
}

test "a decided name is refused if it collides or gets too long" with scenarios {
  (stem, flag) = ("x".repeat(244), each("", "-n"))
  with_files(
    [("d.txt", change_library), ("old/libringmod.a", ""), ("old/libwavefolder.a", "")],
    () => {
      expect run_command("{decide} {flag}")
        == failure(1, "libringmod.a and libwavefolder.a would both become libringmod.a")
      write_file("long/libwavefolder.{stem[3..]}", "")
      expect run_command("long new --from wave-folder --to ring-modulator --decide d.txt {flag}")
        == failure(1, "the name libringmodulator.{stem[3..]} is too long")
      expect files_below("new") == []
    },
  )
}

// Returns the copy of a text and the list, once each `leave` on its sheet is turned to `change`.
fn with_all_changed(text: Str, options: Str) -> (Text, Text) {
  write_file("one/a", text)
  change_all_on_sheet("one two {options}")
  listed = run_command("one two {options} --decide d.txt").stdout
  (read_file("two/a") else panic("the text is copied"), listed)
}

test "a match that would be left is changed in its own style" with scenarios {
  base64 = "aB".repeat(30)
  (text, copied, options) = each(
    ("-DWAVE_FOLDER -Dwf_rev Wavefolders WF2", "-DRING_MOD -Drm_rev Ringmods RM2", wave_to_ring),
    ("Wave Folder Pro, WAVE_FOLDER_PRO_H", "Ring Mod Pro, RING_MOD_PRO_H", wave_to_ring),
    ("WaveFolderII", "WaveFolderIiII", "--from wave-folder --to wave-folder-ii"),
    ("{base64}+Orb+", "{base64}+Arc+", "--from orb --to arc"),
    ("-DWAVE_FOLDER libwavefolder", "-DRING_MOD libringmod", "{wave_to_ring} --also folder=mod"),
    ("libwavefolder", "libringmod", "{wave_to_ring} --also fold=rmod"),
  )

  with_files([("wave-folder-pro/a", "")], () => {
    expect with_all_changed(text, options) == (Text(copied), Text(""))
  })
}

test "a match stays on the list if changing it would alter another" with scenarios {
  (text, copied, shown, options) = each(
    ("atom tom tom", "atom ring mod", "atom tom", "--from tom-tom --to ring-mod"),
    (
      "atom tom tom pro",
      "atom tom tom pro",
      "atom tom",
      "--from tom-tom --to ring-mod --keep tom-tom-pro",
    ),
    ("-DWAVE_FOLDER", "-DWAVE_FLD", "-DWAVE_FOLDER", "{wave_to_ring} --also folder=fld"),
  )

  with_files([], () => {
    expect with_all_changed(text, options)
      == (Text(copied), "a:1: left \"{shown}\": inside a longer word\n")
  })
}

test "a parted name changes word for word" with scenarios {
  (text, copied, options) = each(
    ("wave/Folder, WAVE\r\n// Fol-der", "ring/Mod, RING\r\n// Mod", wave_to_ring),
    (`a\nwave\nfolder "Wave": "Folder"`, `a\nring\nmod "Ring": "Mod"`, wave_to_ring),
    (`WAVE<g id="wave-folder">FOLDER`, `RING<g id="ring-mod">MOD`, wave_to_ring),
    (`Wave<g id="wave"/>Folder`, `Ring<g id="ring"/>Mod`, wave_to_ring),
    ("Wave\nFolder Pro", "Ring\nMod Pro", wave_to_ring),
    (
      "Wave, Folder; W<br>Fold",
      "Ring, Mod; R<br>Mod",
      "{wave_to_ring} --also wave=ring --also w-fold=r-mod",
    ),
    ("Filter &amp; Amp", "Ring &amp; Mod", "--from filter-amp --to ring-mod"),
    ("JUNO<br>60 Juno<br>60", "RING<br>MOD Ring<br>Mod", "--from juno-60 --to ring-mod"),
    (
      "Big<Wave>folder BIGWAVE, FOLDER",
      "My<Ring>mod MYRING, MOD",
      "--from big-wave-folder --to my-ring-mod",
    ),
    ("a node", "orb", "--from anode --to orb"),
  )

  with_files([("wave-folder-pro/a", "")], () => {
    expect with_all_changed(text, options) == (Text(copied), Text(""))
  })
}

test "a long parted name is decided by its ends, and shown by them" with scenarios {
  tags = `<path d="M 0,0 L 10,10"/>`.repeat(1000)
  (text, copied) = ("Wave{tags}Folder", "Ring{tags}Mod")
  with_files([], () => {
    expect with_all_changed(text, wave_to_ring) == (copied, Text(""))
    [was, now] = [text, copied].map(whole => "{whole.first_bytes(80)}…{whole.last_bytes(80)}")
      else panic("there are two")
    expect run_command("one three {wave_to_ring} --decide d.txt --all").stdout
      == "a:1: changed \"{was}\" to \"{now}\": as decided\n"
  })
}

test "a parted name isn't changed if any of it names a shared part" with scenarios {
  text = each("../shared/wave/folder.h", "../shared/wave, folder", "../shared/wave\nfolder")
  with_files([("shared/wave/folder.h", "")], () => {
    (copied, listed) = with_all_changed(text, wave_to_ring)
    expect copied == text
    expect_one_line(listed, shared_part)
  })
}

test "a parted name is refused if only an abbreviation has the right number of words"
    with scenarios {
  path = each("old/a", "old/Wave, Folder")
  decided = "\nchange \"Wave, Folder\": its words may only meet by chance"
  with_files([(path, "Wave, Folder"), ("d.txt", decided)], () => {
    expect run_command(
      "old new --from wave-folder --to orb --also wf=ob --decide d.txt {each("", "-n")}"
    ) == failure(2, "d.txt:2: {decisions.Problem.word_count.message}")
    expect files_below("") == ["d.txt", path]
  })
}

// A model of decisions. Each line of a text has one of these.
table Term | text: Str        | changed: Str  | reason: Str                         | is_replaced: Bool {
  certain  | "WaveFolder"     | "RingMod"     | "the name"                          | true
  initials | "WF_PIN"         | "RM_PIN"      | "taken for the name's initials"     | true
  buried   | "libwavefolder"  | "libringmod"  | "inside a longer word"              | false
  parted   | "WAVE<br>FOLDER" | "RING<br>MOD" | "its words may only meet by chance" | false
}

table Scope   | written: Str | narrowness: Int {
  anywhere    | ""           | 0
  folder      | "doc: "      | 1
  file        | "doc/a: "    | 2
  first_line  | "doc/a:1: "  | 3
  second_line | "doc/a:2: "  | 3
  other_file  | "docs: "     | 2
}

fn Scope.covers(self, path: Str, line_number: Int) -> Bool {
  match self {
    :anywhere => true
    :folder => path != "docs"
    :file => path == "doc/a"
    :first_line => path == "doc/a" and line_number == 1
    :second_line => path == "doc/a" and line_number == 2
    :other_file => path == "docs"
  }
}

data DrawnDecision { scope: Scope, term: Term, is_change: Bool }

test "a decision changes just the matches that it names, as a model says" (
  terms: [Term; 3],
  drawn: List<DrawnDecision>,
) with scenarios {
  set_time_limit(120s)

  // A line that would contradict an earlier one repeats it.
  lines = drawn.map(
    line => drawn.first_where(first => (first.scope, first.term) == (line.scope, line.term))
      else line
  )
  decided = lines.map(line => {
    "{line.scope.written}{if line.is_change { "change" } else { "leave" }} \"{line.term.text}\": {line.term.reason}\n"
  })

  paths = ["doc/a", "doc/b", "docs"]
  with_files([("d.txt", decided.join(""))], () => {
    for path in paths {
      write_file("old/{path}", terms.map(term => "{term.text}\n").join(""))
    }

    printed = run_command("{decide} --all").stdout
    var listed = "", fitting = List<DrawnDecision>()
    for path in paths {
      var copied = ""
      for index, term in terms {
        covering = lines.filter(line => line.term == term and line.scope.covers(path, index + 1))
        fitting.extend(covering)
        is_changed = covering.max_by(line => line.scope.narrowness)?.is_change else term.is_replaced
        copied.add("{if is_changed { term.changed } else { term.text }}\n")
        what = if is_changed {
          "changed \"{term.text}\" to \"{term.changed}\""
        } else {
          "left \"{term.text}\""
        }

        listed.add(
          "{path}:{index + 1}: {what}: {if covering.is_empty() { term.reason } else { "as decided" }}\n"
        )
      }

      expect read_file("new/{path}") == copied
    }

    for index, line in lines {
      if not fitting.has(line) {
        listed.add("d.txt:{index + 1}: this decision fits no match\n")
      }
    }

    expect printed == listed
  })
}
