// Paths in a text that work from the project, and won't from the copy.
import file_details
import server/scenarios { CommandResult, read_file, run_command, write_file }
import ../main {
  broken_line, clone, match_count, shared_line, shared_part, wave_to_ring, with_files,
  with_locked_folder, with_project,
}
import ./drawn_paths { DrawnPath, Scrap, scraps }

test "a path to the old module's files is listed, though it doesn't have the name" with scenarios {
  script = """
    rm -r ../old/build
    cp out.hex ../old/out.hex
    cc -I../shared main.c
    cat ../shared/knobs.h ../gone/x.h
    del ..\\old\\doc
    """

  with_files([], () => {
    for path in ["shared/knobs.h", "old/build/a.o"] { write_file(path, "") }
    write_file("old/doc/notes.txt", "See ../build/a.o\n")
    write_file("old/build.sh", script)
    expect run_command(clone) == CommandResult {
      stdout: broken_line("build.sh:1", "../old/build")
        + broken_line("build.sh:2", "../old/out.hex")
        + broken_line("build.sh:5", `..\old\doc`),
      stderr: "reclone: made new: 0 replacements, 3 to check\n",
    }

    expect read_file("new/build.sh") == script
  })
}

test "a path to a shared part is listed if the copy is at another depth" with scenarios {
  text = """
    #include "../shared/knobs.h"
    #include "../Shared Parts/jack.h"
    #include "../shared/wavefolder.h"
    // cc -I../shared $(HERE)/../shared/knobs.h ../gone/x.h
    int wavefolders;
    """

  with_project(() => {
    for path in ["shared/knobs.h", "shared/wavefolder.h", "Shared Parts/jack.h"] {
      write_file(path, "")
    }

    for path in ["mods/readme", "old/build/a.o"] { write_file(path, "") }
    write_file("old/doc/notes.txt", "See ../build/a.o\n")
    write_file("old/main.c", text)
    expect run_command("old mods/new {wave_to_ring} {each("-n", "")}").stdout
      == broken_line("main.c:1", "../shared/knobs.h")
        + broken_line("main.c:2", "../Shared Parts/jack.h")
        + broken_line("main.c:3", "../shared/wavefolder.h")
        + shared_line("main.c:3", "/shared/wavefolder")
        + broken_line("main.c:4", "../shared")
        + broken_line("main.c:4", "../shared/knobs.h")
        + "main.c:5: left \"wavefolders\": inside a longer word\n"
  })
}

test "a path is read alike from its match and from its start" with scenarios {
  text = """
    @srcdir@/../shared/wavefolder.h
    [h](../shared/wavefolder.h#top)
    See ../shared/wavefolder.h.
    "$HERE"/../'Shared Parts'/wavefolder.h

    """

  with_files([("mods/readme", "x\n"), ("old/a.txt", text)], () => {
    for folder in ["shared", "Shared Parts"] { write_file("{folder}/wavefolder.h", "x\n") }
    expect run_command("old mods/new {wave_to_ring}") == CommandResult {
      stdout: broken_line("a.txt:1", "../shared/wavefolder.h")
        + shared_line("a.txt:1", "/shared/wavefolder")
        + broken_line("a.txt:2", "../shared/wavefolder.h")
        + shared_line("a.txt:2", "/shared/wavefolder")
        + broken_line("a.txt:3", "../shared/wavefolder.h")
        + shared_line("a.txt:3", "/shared/wavefolder")
        + broken_line("a.txt:4", "../Shared Parts/wavefolder.h")
        + shared_line("a.txt:4", "/wavefolder"),
      stderr: "reclone: made mods/new: 0 replacements, 8 to check\n",
    }

    expect read_file("mods/new/a.txt") == text
  })
}

test "however a path is written, it's listed just if the copy breaks it" (
  drawn: DrawnPath,
  has_old_name: Bool,
  is_deeper: Bool,
) with scenarios {
  set_time_limit(120s)
  file = drawn.file("shared", if has_old_name { "Wave Folder" } else { "knobs" })
  (line, top) = (drawn.line("../{file}"), if is_deeper { "mods/new" } else { "new" })
  with_project(() => {
    for path in [file[..], "mods/readme"] { write_file(path, "") }
    write_file("old/src/user", line)
    listed = run_command("old {top} --from wave-folder --to ring-mod").stdout
    expect read_file("{top}/src/user") == line
    expect listed.lines().size == Int(is_deeper) + Int(has_old_name)
    expect listed.starts_with(broken_line("src/user:1", drawn.shown("../{file}"))) == is_deeper
    expect listed.ends_with(": {shared_part}\n") == has_old_name
  })
}

test "an unquoted path with & is listed as broken if the copy is at another depth" with scenarios {
  with_files([("shared/R&D/wavefolder.h", ""), ("mods/readme", "")], () => {
    write_file("old/user", "../shared/R&D/wavefolder.h")
    expect run_command("old mods/new {wave_to_ring}").stdout
      == broken_line("user:1", "../shared/R") + shared_line("user:1", "D/wavefolder")
  })
}

test "a path into a folder that can't be read is listed if it misses that folder" with scenarios {
  with_locked_folder(0o000, "../shared/dsp/knobs.h", () => {
    write_file("mods/readme", "")
    expect run_command("{clone} -n").stdout == ""
    expect run_command("old mods/new {wave_to_ring}").stdout
      == broken_line("user:1", "../shared/dsp/knobs.h")
  })
}

test "a path to what's skipped, or through it, is listed" with scenarios {
  path = each("../build/a.o", "../build/new.hex", "../lib/knobs.h", "../ringmod.hex")
  with_files([("old/src/user", "{path} ../wavefolder.hex"), ("shared/knobs.h", "")], () => {
    for name in ["build/a.o", "ringmod.hex", "wavefolder.hex"] { write_file("old/{name}", "") }
    file_details.make_symlink("../shared", "old/lib")
    expect run_command("{clone} --skip build --skip lib --skip ringmod.hex").stdout
      == broken_line("src/user:1", path)
  })
}

// Returns the paths of a line that are listed as broken, for a copy at another depth.
fn broken_paths_in(line: Str, options: Str = "") -> List<Text> {
  for path in ["shared/knobs.h", "old parts/a.h", "mods/a", "old/build/a.o", "old/.git/HEAD"] {
    write_file(path, "")
  }

  write_file("old/user", line)
  listed = run_command("HOME=/here old mods/new {wave_to_ring} {options}").stdout
  listed.lines().filter_map(entry => {
    rest = try entry.strip_suffix(`": this path won't reach the right place from the copy`)
    Text(try rest.strip_prefix(`user:1: left "`))
  })
}

test "a broken path is shown as it's written, less its flag, variable and quotes" with scenarios {
  (line, shown) = each(
    ("#!/here/old/build/python -u", "/here/old/build/python"),
    (`cc -T/here/old/build -I"/here/shared"`, "/here/old/build"),
    ("file:///here/old/build", "/here/old/build"),
    (`{"dir": "\\here\\old"}`, `\\here\\old`),
    ("PATH=/usr/bin:~/old/build:~/shared", "~/old/build"),
    ("cd $\{HOME}/old/build", "old/build"),
    ("$(HERE)/build/../../shared", "build/../../shared"),
    ("$(HERE)/.git/HEAD", ".git/HEAD"),
    (`"${A}/${B}/../old parts/a.h"`, "../old parts/a.h"),
    ("`pwd`/../shared", "../shared"),
    (`.\..\shared`, `.\..\shared`),
    (`<inc path="../shared/knobs.h"/>`, "../shared/knobs.h"),
    (`"see\n../shared/knobs.h\nand more"`, "../shared/knobs.h"),
    (`"../shared/knobs.h is needed"`, "../shared/knobs.h"),
    ("See ../shared/knobs.h.", "../shared/knobs.h"),
    ("HEADERS = ../shared/knobs.h\\\n", "../shared/knobs.h"),
    ("See ../shared/out.hex.", "../shared/out.hex"),
    (`echo "see ../old/out.hex for more"`, "../old/out.hex"),
    (`cp a "../old parts/my out.hex" "b"`, "../old parts/my out.hex"),
    (`"..\\old\\build\n"`, `..\\old\\build`),
    (`["..\\shared\\", "b"]`, `..\\shared\\`),
    (`"..\/shared\/knobs.h"`, `..\/shared\/knobs.h`),
    ("mkdir ../old/out/", "../old/out/"),
    ("rm ../old/build/*.o", "../old/build/*.o"),
    ("../shared/$(ARCH)/knobs.h", "../shared/$(ARCH)/knobs.h"),
    ("../old/wave_folder/../build ../shared", "../shared"),
    ("$(WF_TOP)/../shared", "../shared"),
  )

  with_project(() => { expect broken_paths_in(line) == [shown] })
}

test "each broken path of a list is shown" with scenarios {
  gap = each(" ", ";", ":", `" "`, `\n`)
  line = "\"../old/a.hex{gap}../old/b.hex\""
  with_project(() => {
    expect broken_paths_in(line) == ["../old/a.hex", "../old/b.hex"]
  })
}

test "a path isn't listed if it leads nowhere, still works, or has a line already" with scenarios {
  line = each(
    `../gone/x.h "../Gone Parts/x.h" ..\gone\x.h ../shared/knobs.h/x`,
    "/here/shared/knobs.h ~/shared $HOME/shared/new.h $(HERE)/build $(HERE)/out.hex",
    "gone/../shared s/../x/ .../shared https://example.com/here/old a/here/old",
    `puts("wait..\n"); x = a / b; </here>`,
    "../shared/*/wavefolder.h ../shared/wavefolder.hex ../old/wave_folder",
  )

  with_project(() => { expect broken_paths_in(line) == [] })
}

test "a certain match doesn't take its broken path off the list" with scenarios {
  path = "wave_folder/../../shared/knobs.h"
  with_project(() => {
    expect broken_paths_in("$HERE/{path}", each("", "--all")) == [path]
  })
}

test "whatever a text has, its paths change no byte and hide no match, and a dry run agrees" (
  drawn: List<Scrap>,
) with scenarios {
  set_time_limit(120s)
  text = drawn.map(scrap => scraps[scrap]).join("")
  with_project(() => {
    for path in ["shared/wavefolder", "mods/readme"] { write_file(path, "") }
    write_file("old/user", text)
    deeper = "old mods/new {wave_to_ring} --all"
    rehearsal = run_command("{deeper} -n")
    (near, far) = (run_command("{clone} --all"), run_command(deeper))
    expect far.exit_code == 0 and far.stdout == rehearsal.stdout
    expect read_file("mods/new/user") == read_file("new/user")
    expect match_count(far.stdout) == match_count(near.stdout)
  })
}
