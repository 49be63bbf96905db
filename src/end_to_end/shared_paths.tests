// A path in a text keeps the name of the shared part that it leads to, and no other.
import file_details
import system
import server/scenarios { CommandResult, read_file, run_command, write_file }
import ../main {
  astray, clone, expect_one_line, shared_line, shared_part, with_files, with_locked_folder,
  with_project,
}
import ../places
import ./drawn_paths { DrawnPath }

test "a path in a text keeps the name of the shared part that it leads to" with scenarios {
  line = each(
    `#include "../../shared/wavefolder/table.h"`,
    "CFLAGS = -I../shared/wavefolder",
    `(uri "${KIPRJMOD}/../shared/wavefolder")`,
    "See $HERE/../shared/wavefolder.",
    "/here/shared/wavefolder/table.h",
  )

  with_project(() => {
    write_file("shared/wavefolder/table.h", "")
    write_file("old/src/user", line)
    expect_one_line(run_command(clone).stdout, shared_part)
    expect read_file("new/src/user") == line
  })
}

test "any other path in a text is renamed" with scenarios {
  with_project(() => {
    write_file("/wavefolder/notes", "")
    write_file("wavefolder/wavefolder.h", "")
    write_file(
      "wavefolder/paths",
      "../wavefolder/wavefolder.h </wavefolder> out/wavefolder.hex\n../wavefolder.hex",
    )
    expect run_command("wavefolder ringmod --from wave-folder --to ring-mod").stdout
      == "paths:2: changed \"/wavefolder\" to \"/ringmod\": a path outside the project, where nothing has that name\n"
    expect read_file("ringmod/paths")
      == "../ringmod/ringmod.h </ringmod> out/ringmod.hex\n../ringmod.hex"
  })
}

test "a path through the project's own folder is listed if it won't reach the copy" with scenarios {
  with_project(() => {
    write_file("old/build.sh", "cc {each("/here", "..")}/old/wave_folder")
    expect run_command(clone).stdout.ends_with("/old/ring_mod\": {astray}\n")
  })
}

// The disk says whether the path in the copy's text leads to the copy's file.
test "a path to the project's own file is listed just if it won't reach the copy's" with scenarios {
  set_time_limit(120s)
  (top, new_top) = (each("wave-folder", "m12"), each("ring-mod", "RingMod", "far/ring-mod"))
  way = each("src/..", "../{top}", "/here/{top}", "../../here/{top}", "../current", "lib/../{top}")
  with_files([], () => {
    for path in ["{top}/src/a", "{top}/wavefolder.c", "shared/a", "far/a"] { write_file(path, "") }
    write_file("{top}/user", "{way}/wavefolder.c")
    file_details.make_symlink(system.any_path(top), "current")
    file_details.make_symlink("../shared", "./{top}/lib")
    listed = run_command("{top} {new_top} --from wave-folder --to ring-mod").stdout
    path = read_file("{new_top}/user") else panic("the text is copied")
    reached = places.reach(places.below(["here"], new_top), path)
    expect listed.is_empty() == (reached == :place(places.below(["here"], "{new_top}/ringmod.c")))
  })
}

test "however a path to a shared part is written, it stays and is listed" (
  drawn: DrawnPath,
  is_small: Bool,
) with scenarios {
  set_time_limit(120s)
  file = drawn.file("shared", if is_small { "wavefolder" } else { "Wave Folder" })
  with_project(() => {
    write_file(file, "")
    write_file("old/src/user", drawn.line("../{file}"))
    expect_one_line(run_command(clone).stdout, shared_part)
    expect read_file("new/src/user") == drawn.line("../{file}")
  })
}

test "however a path through a link is written, a namesake doesn't hide the shared part" (
  drawn: DrawnPath,
) with scenarios {
  set_time_limit(120s)
  file = drawn.file("dsp", "wavefolder")
  line = drawn.line("lib/{file}")
  with_project(() => {
    write_file("shared/{file}", "")
    write_file("old/doc/{file}", "")
    file_details.make_symlink("../shared", "old/lib")
    write_file("old/user", line)
    expect_one_line(run_command(clone).stdout, shared_part)
    expect read_file("new/user") == line
  })
}

test "however a path to the project's own file is written, it reaches the copy's" (drawn: DrawnPath)
    with scenarios {
  set_time_limit(120s)
  (file, new_file) = (drawn.file("doc", "Wave Folder"), drawn.file("doc", "Ring Mod"))
  with_project(() => {
    write_file("old/{file}", "")
    write_file("old/src/user", drawn.line("../{file}"))
    expect run_command(clone).stdout == ""
    expect read_file("new/src/user") == drawn.line("../{new_file}")
    expect read_file("new/{new_file}") == ""
  })
}

test "a path through a link keeps its name where the project has a namesake" with scenarios {
  line = "{each("$(HERE)", "@PROJECT_SOURCE_DIR@/", "-isystem", "“")}lib/WaveFolder.h"
  with_project(() => {
    write_file("shared/WaveFolder.h", "")
    file_details.make_symlink("../shared", "old/lib")
    write_file("old/user", line)
    expect_one_line(run_command(clone).stdout, shared_part)
    expect read_file("new/user") == line
  })
}

test "a path into a folder that can't be read keeps its name, and is listed" with scenarios {
  text = "../shared/dsp/wavefolder.h\n../shared/wavefolder.h#top\nWave Folder"
  with_locked_folder(each(0o000, 0o444), text, () => {
    expect run_command(clone) == CommandResult {
      stdout: """
        user:1: left "/shared/dsp/wavefolder": a path into a folder that can't be read
        user:2: left "/shared/wavefolder": a path into a folder that can't be read

        """,
      stderr: "reclone: made new: 4 replacements, 2 to check\n",
    }

    expect read_file("new/user") == text.replace("Wave Folder", "Ring Mod")
  })
}

test "a path is followed through a folder that only can't be listed" with scenarios {
  with_locked_folder(0o111, "../shared/dsp/wavefolder.h", () => {
    expect run_command(clone).stdout == shared_line("user:1", "/shared/dsp/wavefolder")
  })
}
