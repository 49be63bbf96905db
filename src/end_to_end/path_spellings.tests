// How a path is read around its match: its quotes, escapes, flags, variables and punctuation.
import file_details
import system
import server/scenarios { CommandResult, read_file, run_command, write_file }
import ../main {
  change_all_on_sheet, clone, decide, expect_one_line, last_reason, shared_line, shared_part,
  with_files, with_locked_folder, with_namesakes, with_project,
}

// Expects a line that names one of these shared files to stay as it is, and to be listed for that.
fn expect_shared(line: Str) {
  with_project(() => {
    for path in ["shared/wavefolder.h", "Shared Parts/wavefolder.h", "R&D/wavefolder/table.h"] {
      write_file(path, "")
    }

    write_file("old/user", line)
    expect_one_line(run_command("HOME=/here {clone}").stdout, shared_part)
    expect read_file("new/user") == line
  })
}

test "a path is read in the widest way that leads somewhere" with scenarios {
  line = each(
    `"$CC ../shared/wavefolder.h"`,
    `"$(CC) ../shared/wavefolder.h"`,
    `"$PATH:../shared/wavefolder.h"`,
    `"../shared/wavefolder.h is needed"`,
    `"${A}/${B}/../old parts/wavefolder.h"`,
    `"$(dirname "$0")/../old parts/wavefolder.h"`,
    `-I$HERE/../old\ parts/wavefolder.h`,
    `see\ ../shared/wavefolder.h`,
    `../shared/my%20Wave%20Folder.svg`,
  )

  with_namesakes(() => { expect last_reason(line) == shared_part })
}

test "a quoted path with spaces keeps a shared part's name" with scenarios {
  text = """
    #include "../Shared Parts/wavefolder.h"
    PARTS = '../shared/Wave Folder parts.lib'
    (lib "$\{KIPRJMOD}/../shared/Wave Folder parts.lib")
    """

  with_project(() => {
    write_file("Shared Parts/wavefolder.h", "")
    write_file("shared/Wave Folder parts.lib", "")
    write_file("old/uses.txt", text)
    expect run_command(clone).stdout
      == shared_line("uses.txt:1", "Parts/wavefolder")
        + shared_line("uses.txt:2", "/shared/Wave Folder")
        + shared_line("uses.txt:3", "/shared/Wave Folder")
    expect read_file("new/uses.txt") == text
  })
}

test "a path with escaped spaces keeps a shared part's name" with scenarios {
  text = """
    cc -I../Shared\\ Parts/wavefolder main.c
    cp ../shared/Wave\\ Folder.svg out
    ![panel](../shared/Wave%20Folder.svg)
    """

  with_project(() => {
    write_file("Shared Parts/wavefolder/table.h", "")
    write_file("shared/Wave Folder.svg", "")
    write_file("old/uses.txt", text)
    expect run_command(clone).stdout
      == shared_line("uses.txt:1", "Parts/wavefolder")
        + shared_line("uses.txt:2", `/shared/Wave\ Folder`)
        + shared_line("uses.txt:3", "/shared/Wave%20Folder")
    expect read_file("new/uses.txt") == text
  })
}

test "quotes hide neither the project's own file nor a path in a sentence" with scenarios {
  with_files([], () => {
    write_file("shared/wavefolder.h", "")
    write_file("old/doc/Wave Folder manual.txt", "")
    write_file(
      "old/uses.txt",
      """
        open "doc/Wave Folder manual.txt"
        echo "The Wave Folder needs ../shared/wavefolder.h to build"
        """,
    )
    expect run_command("{clone} --all").stdout == """
      doc/Ring Mod manual.txt:name: changed "Wave Folder" to "Ring Mod": the name
      uses.txt:1: changed "doc/Wave Folder" to "doc/Ring Mod": the name
      uses.txt:2: changed "Wave Folder" to "Ring Mod": the name
      uses.txt:2: left "/shared/wavefolder": it names a shared part

      """
  })
}

test "quotes may hold just a part of a path" with scenarios {
  expect_shared(
    each(
      `. "$HERE"/../shared/wavefolder.h`,
      `"$(cd "$(dirname "$0")" && pwd)"/../shared/wavefolder.h`,
      `"$HERE/../Shared Parts/"wavefolder.h`,
      `../'Shared Parts'/wavefolder.h`,
      `../shared/"wavefolder".h`,
    )
  )
}

test "the quoted word before a path is no part of it" with scenarios {
  line = each(`cp "../shared/" "wavefolder.h"`, `["../shared/x","wavefolder.h"]`)
  with_namesakes(() => { expect last_reason(line) == "the name" })
}

test "a path with spaces that leads nowhere is listed as any other is" with scenarios {
  line =
    each(`"../old parts/wavefolder.hex"`, `'../shared/a wavefolder'`, `../shared/%00_wavefolder`)
  with_namesakes(() => {
    expect last_reason(line) == "a path outside the project, where nothing has that name"
  })
}

test "a bare space ends a path, unless the path fills quotes on one line" with scenarios {
  line = each(
    "../old parts/wavefolder.h",
    `"see ../old parts/wavefolder.h"`,
    "\"../old parts/wavefolder.h\n\"",
    `"../shared/notes describes the Wave Folder"`,
  )

  with_namesakes(() => { expect last_reason(line) == "the name" })
}

test "%20 ends a word, and a shared part still keeps its name" with scenarios {
  rest = "![panel](../shared/my%20wavefolder.svg)\nx20wavefolder\n"
  with_project(() => {
    write_file("shared/my wavefolder.svg", "")
    write_file("old/doc/my wavefolder.md", "")
    write_file("old/index.md", "[manual](doc/my%20wavefolder.md)\n{rest}")
    expect run_command(clone).stdout
      == shared_line("index.md:2", "20wavefolder")
        + "index.md:3: left \"x20wavefolder\": inside a longer word\n"
    expect read_file("new/index.md") == "[manual](doc/my%20ringmod.md)\n{rest}"
    expect read_file("new/doc/my ringmod.md") == ""
  })
}

test "a path may have the escapes of JSON or XML" with scenarios {
  expect_shared(each(`"..\/Shared Parts\/wavefolder.h"`, `href="../R&amp;D/wavefolder/table.h"`))
}

test "what follows a shared part's name doesn't hide it" with scenarios {
  expect_shared(
    each(
      `\"../shared/wavefolder.h\"`,
      `-DTABLE=\\\"../Shared Parts/wavefolder.h\\\"`,
      `../Shared%20Parts/wavefolder.h#top`,
      `<a href="../Shared Parts/wavefolder.h#a/b">`,
      "HEADERS = ../shared/wavefolder.h\\\n",
      "See ../shared/wavefolder.h...",
      "../shared/wavefolder.h。",
    )
  )
}

test "what's joined to the front of a path doesn't hide it" with scenarios {
  expect_shared(
    each(
      "-isystem../R\\&D/wavefolder",
      "-T/here/shared/wavefolder.h",
      "“../shared/wavefolder.h”",
      "%HERE%/../shared/wavefolder.h",
      "`pwd`/../shared/wavefolder.h",
      `open(here + "/../Shared Parts/wavefolder.h")`,
      `"$(cd "$(dirname "$0")/" && pwd)"/../shared/wavefolder.h`,
    )
  )
}

test "a folder of the project's isn't taken for something joined to a path" with scenarios {
  with_namesakes(() => {
    expect last_reason("build/../shared/wavefolder.h") == "the name"
  })
}

test "a variable may end in its own slash, as make's $(dir) does" with scenarios {
  expect_shared("{each("$(HERE)", "$\{HERE}", "$HERE", "$(dir $(ME))")}../shared/wavefolder.h")
}

test "a path from the home folder keeps a shared part's name" with scenarios {
  expect_shared("{each("~", "$HOME", "$\{HOME}", `-I"$HOME"`, "$(HOME)")}/shared/wavefolder.h")
}

test "a path with backslashes keeps a shared part's name" with scenarios {
  shared =
    `<FilePath>..\shared\wavefolder.h</FilePath>` + "\n" + `{"path": "..\\shared\\wavefolder.h"}`
  with_files([], () => {
    write_file("shared/wavefolder.h", "")
    write_file("old/src/wavefolder.c", "")
    write_file("old/uses.txt", "{shared}\nsrc\\wavefolder.c\n")
    expect run_command("{clone} --all").stdout == """
      src/ringmod.c:name: changed "wavefolder" to "ringmod": the name
      uses.txt:1: left "wavefolder": it names a shared part
      uses.txt:2: left "wavefolder": it names a shared part
      uses.txt:3: changed "wavefolder" to "ringmod": the name

      """
    expect read_file("new/uses.txt") == "{shared}\nsrc\\ringmod.c\n"
  })
}

test "a path with backslashes may have other slashes and escapes too" with scenarios {
  expect_shared(
    each(
      `../shared\wavefolder.h`,
      `..\shared/wavefolder.h`,
      `..\\Shared\ Parts\\wavefolder.h`,
      `%~dp0..\shared\wavefolder.h`,
      `\here\shared\wavefolder.h`,
    )
  )
}

test "a backslash is part of a name if the path leads somewhere that way" with scenarios {
  with_namesakes(() => {
    write_file(`old/..\shared\wavefolder.h`, "")
    expect last_reason(`./..\shared\wavefolder.h`) == "the name"
  })
}

test "an unquoted path with & or brackets keeps a shared part's name" with scenarios {
  text = "../shared/R&D/wavefolder.h\n../shared/panel(wavefolder).svg\n"
  with_files([("shared/R&D/wavefolder.h", ""), ("shared/panel(wavefolder).svg", "")], () => {
    write_file("old/parts.txt", text)
    expect run_command(clone) == CommandResult {
      stdout: shared_line("parts.txt:1", "D/wavefolder") + shared_line("parts.txt:2", "wavefolder"),
      stderr: "reclone: made new: 0 replacements, 2 to check\n",
    }

    expect read_file("new/parts.txt") == text
  })
}

test "an unquoted path with & may have backslashes, and brackets aren't a variable's"
    with scenarios {
  line = each(`..\shared\R&D\wavefolder.h`, "../shared/(old)/wavefolder.h")
  with_namesakes(() => {
    for folder in ["shared/R&D", "shared/(old)", "old"] { write_file("{folder}/wavefolder.h", "") }
    expect last_reason(line) == shared_part
  })
}

test "& and brackets end a path that leads to no shared part with them" with scenarios {
  line = each(
    "f(WaveFolder)",
    "../shared/f(WaveFolder)",
    "../shared/notes&wavefolder.h",
    "../shared/R&D/wavefolder.h",
    "(../shared/notes)(shared/wavefolder.h)",
  )

  with_namesakes(() => { expect last_reason(line) == "the name" })
}

test "an unquoted path with & into a folder that can't be read keeps its name" with scenarios {
  with_locked_folder(0o000, "../shared/R&D/wavefolder.h", () => {
    expect run_command(clone).stdout
      == "user:1: left \"D/wavefolder\": a path into a folder that can't be read\n"
  })
}

// What a text may have on each side of an unquoted path.
table Frame | before: Str | after: Str {
  nothing   | ""          | ""
  call      | "f(g("      | "), 1)"
  markdown  | "[a/b]("    | ")."
  commands  | "cd a/b&&"  | "&"
  sentence  | "\"see "    | " too\""
}

// The ways to the folder `shared`, in a project that has the links `lib` and `R&D` to it.
table WayToShared | text: Str {
  up              | "../shared"
  link            | "lib"
  punctuated_link | "R&D"
  variable        | "$(HERE)/../shared"
  quoted_variable | `"$HERE"/../shared`
  flag            | "-I../shared"
  absolute        | "/here/shared"
  home            | "~/shared"
}

table NamePart | text: Str {
  nothing      | ""
  ampersand    | "R&D-"
  bracketed    | "(A)"
  opening      | "_a("
  closing      | ")_"
  spaced       | `\ &\ `
}

data PunctuatedPath {
  way: WayToShared,
  frame: Frame,
  parts: [NamePart; 3],
  is_in_folder_name: Bool,
}

fn PunctuatedPath.below(self, name: Str) -> Text {
  ending = if @is_in_folder_name { "/table.h" } else { ".h" }
  "dsp{@parts[0].text}/{@parts[1].text}{name}{@parts[2].text.replace("R", "-R")}{ending}"
}

test "wherever an unquoted path has & or brackets, a shared part keeps its name, even if it's decided" (
  drawn: PunctuatedPath,
  is_buried: Bool,
) with scenarios {
  set_time_limit(120s)
  file = drawn.below(if is_buried { "libwavefolder" } else { "wavefolder" })
  line = "{drawn.frame.before}{drawn.way.text}/{file}{drawn.frame.after}"
  with_files([("old/user", line), ("d.txt", "")], () => {
    // The project's namesake keeps the name from being learned as a shared one.
    for top in ["shared", "old/doc"] { write_file("{top}/{file.replace(`\ `, " ")}", "") }
    for link in ["old/lib", "old/R&D"] {
      file_details.make_symlink("../shared", system.any_path(link))
    }

    if is_buried { change_all_on_sheet("HOME=/here {clone} --skip doc") }
    listed = run_command("HOME=/here {decide} --skip doc").stdout
    expect read_file("new/user") == line
    expect listed.lines().count(entry => entry.ends_with(": {shared_part}")) == 1
  })
}
