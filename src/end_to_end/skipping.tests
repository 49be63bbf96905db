// What --skip leaves behind. Links and paths to it are tested with the other links and paths.
import file_details
import io
import system
import server/scenarios { CommandResult, read_file, run_command, write_file }
import ../main { change_library, clone, decide, failure, files_below, wave_to_ring, with_files }

fn skipped_line(path: Str) -> Text { "{path}: not copied: given to --skip\n" }

test "what's skipped isn't copied, and its matches aren't listed or counted" with scenarios {
  files = [
    ("old/a.c", "WF_PIN\n"),
    ("old/build/log.txt", "wavefolders\n"),
    ("old/src/build/x.txt", "WF_LED\n"),
    ("old/src/libwavefolder.o", "wavefolders\n"),
    ("old/src/z.or", "wavefolders\n"),
  ]

  with_files(files, () => {
    expect run_command("{clone} --skip build --skip '*.o'") == CommandResult {
      stdout: """
        a.c:1: changed "WF_PIN" to "RM_PIN": taken for the name's initials
        src/z.or:1: left "wavefolders": inside a longer word

        """,
      stderr: "reclone: made new: 1 replacement, 2 to check\n",
    }

    expect files_below("new") == ["new/a.c", "new/src/z.or"]
    expect not io.exists("new/build") and not io.exists("new/src/build")
  })
}

test "--all lists a skipped entry in its turn, and an emptied folder is copied" with scenarios {
  with_files(
    [("old/a.txt", "Wave Folder\n"), ("old/wavefolder/wavefolder.o", "wavefolder\n")],
    () => {
      for path in [".o", "build/main.o", "rebuild", "z.O"] { write_file("old/{path}", "x\n") }
      expect run_command("{clone} --skip build/ --skip '*.o' --all") == CommandResult {
        stdout: """
          .o: not copied: given to --skip
          a.txt:1: changed "Wave Folder" to "Ring Mod": the name
          build: not copied: given to --skip
          ringmod:name: changed "wavefolder" to "ringmod": the name
          wavefolder/wavefolder.o: not copied: given to --skip

          """,
        stderr: "reclone: made new: 2 replacements, 0 to check\n",
      }

      expect io.list_names("new") == ["a.txt", "rebuild", "ringmod", "z.O"]
      expect io.list_names("new/ringmod") == []
    },
  )
}

test "a pattern with a slash is compared with the whole path" with scenarios {
  paths = ["doc/a.pdf", "doc/sub/b.pdf", "out/a", "src/doc/c.pdf", "src/out", "v1.c", "v?.[ch]"]
  with_files([], () => {
    for path in paths { write_file("old/{path}", "x\n") }
    expect run_command("{clone} --skip ./out --skip 'doc/*.pdf' --skip 'v?.[ch]' --all -n").stdout
      == skipped_line("doc/a.pdf") + skipped_line("out") + skipped_line("v?.[ch]")
  })
}

test "a pattern is compared with the old names, and what's skipped can't collide" with scenarios {
  with_files([("old/ringmod.hex", "stale\n"), ("old/wavefolder.hex", "x\n")], () => {
    expect run_command("{clone} --skip 'ringmod.*' --skip nothing --all").stdout == """
      ringmod.hex: not copied: given to --skip
      ringmod.hex:name: changed "wavefolder" to "ringmod": the name

      """
    expect read_file("new/ringmod.hex") == "x\n"
    expect run_command("old other {wave_to_ring} --skip 'wavefolder.*'").exit_code == 0
    expect read_file("other/ringmod.hex") == "stale\n"
  })
}

test "a skipped name isn't refused" with scenarios {
  name = each("{"x".repeat(242)}-Plaits", ".partial-tree-of-Plaits")
  with_files([("old/{name}", ""), ("old/build/{name}", "")], () => {
    options = "--from Plaits --to 'Ring Modulator' --skip build --skip '*Plaits' --all"
    expect run_command("old new {options}").stdout.lines().size == 2
    expect io.list_names("new") == []
  })
}

test "what's skipped isn't on the sheet" with scenarios {
  files = [("old/build/a.map", "WF_PIN libwavefolder\n"), ("old/src/a.c", "\nWF_PIN WF_PIN\n")]
  with_files(files, () => {
    expect run_command("{clone} --skip build --sheet {each("", "--all")}").stdout
      == "change \"WF_PIN\": taken for the name's initials # 2, first at src/a.c:2\n"
  })
}

test "a decision that fits only what's skipped fits no match" with scenarios {
  decided = "change \"WF_PIN\": taken for the name's initials\n{change_library}"
  with_files([("old/a.c", "WF_PIN\n"), ("d.txt", decided)], () => {
    write_file(each("old/a.map", "old/libwavefolder.map"), "WF_PIN libwavefolder\n")
    expect run_command("{decide} --skip '*.map'").stdout == "d.txt:2: this decision fits no match\n"
  })
}

test "a pattern that's empty or begins with a slash is refused" with scenarios {
  pattern = each("", "/", "/build")
  with_files([("old/build/a", "x\n")], () => {
    expect run_command("{clone} --skip a --skip '{pattern}'")
      == failure(2, "the pattern \"{pattern}\" can't be empty or begin with /")
    expect not io.exists("new")
  })
}

test "history that's skipped is listed as anything else that is" with scenarios {
  with_files([("old/.git/HEAD", ""), ("old/build/.git/HEAD", ""), ("old/.a\n", "")], () => {
    expect run_command("{clone} --skip '.*' --skip build -n").stdout == ""
    expect run_command("{clone} --skip '.*' --skip build --all").stdout
      == skipped_line(`.a\n`) + skipped_line(".git") + skipped_line("build")
  })
}

test "what's skipped needn't be readable, though the rest has to be" with scenarios {
  (path, mode) = (each("build", "build/deep", "build/deep/a", "a.o"), each(0o000, 0o111, 0o444))
  with_files([("old/build/deep/a", ""), ("old/a.o", ""), ("old/src/a.c", "")], () => {
    file_details.chmod(system.any_path("old/{path}"), mode)
    expect run_command("{clone} --skip build --skip '*.o' --all") == CommandResult {
      stdout: skipped_line("a.o") + skipped_line("build"),
      stderr: "reclone: made new: 0 replacements, 0 to check\n",
    }

    expect files_below("new") == ["new/src/a.c"]
    file_details.chmod("old/src", 0o000)
    expect run_command("old other {wave_to_ring} --skip build --skip '*.o' --skip 'src/*'")
      == failure(1, "old/src: access is denied")
  })
}

// A model of the patterns, as README.md describes them.
fn model_stands_for(pattern: Str, text: Str) -> Bool {
  (literal, some(rest)) = pattern.cut('*') else return pattern == text
  after = text.strip_prefix(literal) else return false
  for size in 0..=after.cut('/').0.size {
    if model_stands_for(rest, after[size..]) { return true }
  }

  false
}

fn model_fits(typed: Str, path: Str) -> Bool {
  pattern = typed.strip_suffix("/") else typed
  if not pattern.has('/') {
    return model_stands_for(pattern, path.cut_last('/').1 else path)
  }

  model_stands_for(pattern, if pattern.starts_with("./") { "./{path}" } else { path })
}

table PatternPiece | text: Str {
  star             | "*"
  slash            | "/"
  here             | "./"
  letter           | "a"
  extension        | ".o"
  old_name         | "wavefolder"
  new_name         | "ringmod"
}

type DrawnPattern = List<PatternPiece> where 1 <= it.size <= 4

// In the order of the list, with a slash after each folder.
const model_entries: List<Text> = [
  ".o", "a/", "a/a/", "a/a/a.o", "a/wavefolder.o", "aa", "wavefolder/", "wavefolder/a",
  "wavefolder/wavefolder/",
]

test "just what fits a pattern is left behind, and the rest is as ever, as a model says" (
  drawn: List<DrawnPattern>,
) with scenarios {
  set_time_limit(120s)
  patterns = drawn.first_items(3).map(pieces => pieces.map(piece => piece.text).join(""))
  options = patterns.map(pattern => "--skip '{pattern}'").join(" ")
  with_files([], () => {
    for entry in model_entries {
      if entry.strip_suffix("/") is some(folder) {
        io.make_folders(system.any_path("old/{folder}"))
      } else {
        write_file("old/{entry}", "WaveFolder")
      }
    }

    done = run_command("{clone} --all {options}")
    if patterns.any(pattern => pattern.starts_with("/")) {
      expect done.exit_code == 2 and not io.exists("new")
      return
    }

    var listed = "", copied = List<Text>(), skipped = List<Text>()
    for entry in model_entries {
      path = entry.trim_suffix("/")
      new_path = path.replace("wavefolder", "ringmod")
      if skipped.any(folder => path.starts_with("{folder}/")) { continue }
      if patterns.any(pattern => model_fits(pattern, path)) {
        skipped.push(path)
        listed.add(skipped_line(path))
        continue
      }

      copied.push(new_path)
      if (path.cut_last('/').1 else path).starts_with("wavefolder") {
        listed.add("{new_path}:name: changed \"wavefolder\" to \"ringmod\": the name\n")
      }

      if path == entry {
        listed.add("{new_path}:1: changed \"WaveFolder\" to \"RingMod\": the name\n")
        expect read_file("new/{new_path}") == "RingMod"
      }
    }

    expect done.stdout == listed and done.stderr.ends_with(", 0 to check\n")
    expect io.walk("new", enter: _ => true).map(found => found.name) == copied
  })
}
