// Paths that can't be followed: URLs, variables and wildcards.
import file_details
import server/scenarios { CommandResult, read_file, run_command, write_file }
import ../main {
  clone, expect_one_line, files_below, last_reason, shared_line, unfollowed, with_files,
  with_namesakes, with_project,
}
import ./drawn_paths { DrawnPath, spaced }

test "a match in a path that can't be followed is renamed and listed" with scenarios {
  text = """
    $PARTS/wavefolder.h
    ../shared/$(ARCH)/wavefolder.h
    ../shared/*/wavefolder.h
    https://example.com/acme/wave-folder
    out/wavefolder.hex
    $(HERE)/src/wavefolder.c
    echo $WAVE_FOLDER 2*wavefolder
    ../shared/wavefolder.x
    """

  with_project(() => {
    write_file("shared/arm/wavefolder.h", "")
    write_file("old/src/wavefolder.c", "")
    write_file("old/uses.txt", text)
    expect run_command(clone).stdout == """
      uses.txt:1: changed "PARTS/wavefolder" to "PARTS/ringmod": {unfollowed}
      uses.txt:2: changed "/wavefolder" to "/ringmod": {unfollowed}
      uses.txt:3: changed "/wavefolder" to "/ringmod": {unfollowed}
      uses.txt:4: changed "com/acme/wave-folder" to "com/acme/ring-mod": {unfollowed}
      uses.txt:8: changed "/shared/wavefolder" to "/shared/ringmod": a path outside the project, where nothing has that name

      """
    expect read_file("new/uses.txt")
      == text
        .replace("wavefolder", "ringmod")
        .replace("wave-folder", "ring-mod")
        .replace("WAVE_FOLDER", "RING_MOD")
  })
}

// A way to a folder that only a script or a server knows.
table UnknownWay | text: Str {
  variable       | "$PARTS"
  brackets       | "$(PARTS)"
  braces         | "$\{PARTS}/lib"
  template       | "@PARTS@"
  batch          | "%CD%"
  inner          | "../shared/$(ARCH)"
  in_a_name      | "../shared/lib-$\{ARCH}-eabi"
  wildcard       | "../shared/*"
  any_depth      | "**"
  url            | "https://example.com:8080"
}

test "however a path that can't be followed is written, it's renamed and listed" (
  drawn: DrawnPath,
  way: UnknownWay,
) with scenarios {
  set_time_limit(120s)
  line = drawn.line("\u{1}/{drawn.file("dsp", "wavefolder")}")
    .replace("%01", "\u{1}")
    .replace("\u{1}", if way is :url { way.text } else { drawn.slashed(way.text) })
  with_project(() => {
    write_file("shared/arm/notes", "")
    write_file("old/user", line)
    expect_one_line(run_command(clone).stdout, unfollowed)
    expect read_file("new/user") == line.replace("wavefolder", "ringmod")
  })
}

test "a path can't be followed if anything before its match is unknown" with scenarios {
  line = each(
    "https://wavefolder.example.com",
    "https://example.com/find_(all)?kind=module&name=wavefolder",
    `"https:\/\/example.com\/wavefolder"`,
    `"$(dirname "$0")/my out/wavefolder.hex"`,
    `$PARTS/"My Parts"/wavefolder.h`,
    "../shared/$(ARCH)/my%20wavefolder.h",  // It isn't the project's file of that name.
  )

  with_namesakes(() => { expect last_reason(line) == unfollowed })
}

test "what's unknown elsewhere on a line doesn't put a match on the list" with scenarios {
  line = each(
    "out/$(ARCH)-wavefolder.hex",
    "out/*wavefolder.hex",
    "out/wavefolder/$(ARCH)/*.hex",
    "Pi%C3%A8ces%20A/wavefolder.hex",
    "$PARTS/a.h out/wavefolder.hex",
    "$PARTS/a:out/wavefolder.hex",
    "//$(HERE)/shared/wavefolder.h",
    `"$CC out/wavefolder.hex"`,
    `"$HERE/shared builds the Wave Folder"`,
    `"see https://example.com for the Wave Folder"`,
    `"https://example.com\nWave Folder"`,
    `"**New**\nWave Folder"`,
    `cp "$PARTS/" "/gone/wavefolder.h"`,
    `<a href="https://example.com/">Wave Folder</a> <a href="b">`,
    "[https://example.com](wavefolder.md)",
    "[home](https://example.com)-wavefolder",
  )

  with_namesakes(() => { expect last_reason(line) == "the name" })
}

test "a match that's listed anyway keeps its reason in a path that can't be followed"
    with scenarios {
  (name, reason) = each(
    ("WF_PINS", "taken for the name's initials"),
    ("wave.folder", "its separator is unusual"),
    ("wavefolders", "inside a longer word"),
  )

  with_namesakes(() => { expect last_reason("$PARTS/{name}.h") == reason })
}

fn with_shared_variants(scene: fn()) {
  names = ["old_wavefolder.h", "stm_wavefolder.ld", "util.h", "wavefolder.h", "v1/wavefolder.h"]
  with_files([], () => {
    for name in names { write_file("shared/{name}", "") }
    scene()
  })
}

test "a match after a wildcard in a shared folder is renamed and listed" with scenarios {
  text = [
    `cp ../shared/*_wavefolder.h .`,
    `ld ../shared/${MCU}_wavefolder.ld`,
    `ld ../shared/$(MCU)_wavefolder.ld`,
    `cp ../shared/{util,wavefolder}.h .`,
    `cp ../shared/v?/wavefolder.h .`,
    `cp ../shared/v[12]/wavefolder.h .`,
    `f(WaveFolder)`,
    `ld ../shared/util.h ${MCU}_wavefolder.ld`,
  ].join("\n")
  with_shared_variants(() => {
    write_file("old/b.sh", text)
    expect run_command(clone) == CommandResult {
      stdout: """
        b.sh:1: changed "_wavefolder" to "_ringmod": {unfollowed}
        b.sh:2: changed "_wavefolder" to "_ringmod": {unfollowed}
        b.sh:3: changed "_wavefolder" to "_ringmod": {unfollowed}
        b.sh:4: changed "wavefolder" to "ringmod": {unfollowed}
        b.sh:5: changed "/wavefolder" to "/ringmod": {unfollowed}
        b.sh:6: changed "/wavefolder" to "/ringmod": {unfollowed}

        """,
      stderr: "reclone: made new: 8 replacements, 6 to check\n",
    }

    expect read_file("new/b.sh")
      == text.replace("wavefolder", "ringmod").replace("WaveFolder", "RingMod")
  })
}

// The project also has links to the shared variants, and namesakes of them.
fn with_linked_variants(scene: fn()) {
  with_shared_variants(() => {
    for name in ["my wavefolder.h", "my_wavefolder.c", "v1/wavefolder.h", "src/v1/wavefolder.h"] {
      write_file("old/{name}", "")
    }

    for name in ["R&D/a", "locked/dsp/a", "v1/my wavefolder.h"] { write_file("shared/{name}", "") }
    file_details.chmod("shared/locked", 0o000)
    file_details.make_symlink("../shared", "old/lib")
    file_details.make_symlink("../../shared/v1", "old/src/v2")
    scene()
  })
}

test "a wildcard is listed wherever it may lead to a shared part" with scenarios {
  line = each(
    "src/v?/wavefolder.h",
    "l?b/wavefolder.h",
    "\{src,lib}/*_wavefolder.h",
    "\{../shared,../gone}/wavefolder.h",
    "../sha[r]ed/wavefolder.h",
    "~/shared/*_wavefolder.h",
    "../shared/none_*_wavefolder.x",
    "../shared/R&D/*_wavefolder.h",
    "../shared/locked/dsp/*_wavefolder.h",
    "../shared/$(ARCH)/v?/wavefolder.h",
    "$PARTS/w?/wavefolder.h",
    "$(PARTS)/\{util,gone_wavefolder}.ld",
    "$(wildcard ../shared/*_wavefolder.h)",
    `\input{../shared/*_wavefolder}`,
    `../shared/"$MCU"_wavefolder.ld`,
    `../shared/${MCU##*/}_wavefolder.ld`,
    `"../shared/"{util,wavefolder}.h`,
    `"../shared/v?/my wavefolder.h"`,
    "../shared/* Wave Folder ../shared/*_Wave Folder.svg",
  )

  with_linked_variants(() => { expect last_reason(line, "src/user") == unfollowed })
}

test "a wildcard that's no part of a path to a shared part changes nothing" with scenarios {
  line = each(
    "$\{MCU}_wavefolder.ld",
    "./*_wavefolder.c",
    "../*_wavefolder.c",
    "v1/\{a,wavefolder}.h",
    "v[1]/gone_wavefolder.h",
    "$(HERE)/v1/\{a,wavefolder}.h",
    "../gone/*_wavefolder.h",
    "../shared/$\{WAVE_FOLDER_CHIP}.ld",
    "../shared/*.h wavefolder.h",
    `SOURCES="../shared/*.h wavefolder.h"`,
    `"../shared/*.h $HERE/v1/wavefolder.h"`,
    "[../shared/util.h](wavefolder.h)",
    `\href{../shared/util.h}{Wave Folder}`,
    "/*WaveFolder*/ a/b[i].WaveFolder",
  )

  with_linked_variants(() => { expect last_reason(line, "src/user") == "the name" })
}

test "a wildcard that reaches no shared part is only listed for a star or a variable in a folder"
    with scenarios {
  text = "src/v?/wavefolder.h\nsrc/*/wavefolder.h\n$PARTS/w?/wavefolder.h\n../gone/*_wavefolder.h\n"
  with_files([("old/src/v1/wavefolder.h", "x\n"), ("old/b.sh", text)], () => {
    expect run_command(clone) == CommandResult {
      stdout: """
        b.sh:2: changed "/wavefolder" to "/ringmod": {unfollowed}
        b.sh:3: changed "/wavefolder" to "/ringmod": {unfollowed}

        """,
      stderr: "reclone: made new: 5 replacements, 2 to check\n",
    }

    expect read_file("new/b.sh") == text.replace("wavefolder", "ringmod")
    expect files_below("new") == ["new/b.sh", "new/src/v1/ringmod.h"]
  })
}

test "the bare name of a file in a linked shared folder stays after a wildcard too" with scenarios {
  line = "lib/{each("*", "v?", "v[12]")}/wavefolder.h"
  with_shared_variants(() => {
    write_file("old/user", line)
    file_details.make_symlink("../shared", "old/lib")
    expect run_command(clone).stdout == shared_line("user:1", "/wavefolder")
    expect read_file("new/user") == line
  })
}

// Each stands for a file that `with_shared_variants` makes.
table Wildcard | text: Str {
  star         | `*_wavefolder.h`
  marks        | `???_wavefolder.*`
  set          | `ol[!a-c]_wavefolder.h`
  braces       | `${MCU}_wavefolder.ld`
  brackets     | `$(MCU)_wavefolder.ld`
  call         | `$(call chip,a b)_wavefolder.ld`
  last_item    | `{util,wavefolder}.h`
  first_item   | `{wavefolder,util}.h`
  nested_item  | `{util,{old,stm}_wavefolder}.h`
  list_before  | `{old,stm}_wavefolder.h`
  folder_mark  | `v?/wavefolder.h`
  folder_set   | `v[12]/wavefolder.h`
  folder_list  | `{v1,v2}/wavefolder.h`
}

// Returns a drawn path to a folder, with a wildcard after it.
fn DrawnPath.with_wildcard(self, folder: Str, wildcard: Wildcard) -> Text {
  plain = DrawnPath { ..self, tail: :nothing }
  plain.line("{folder}/xyz").replace("xyz", @slashed(wildcard.text))
}

test "however a path reaches a shared folder, a match after a wildcard is renamed and listed" (
  drawn: DrawnPath,
  wildcard: Wildcard,
  is_linked: Bool,
) with scenarios {
  set_time_limit(120s)
  folder = spaced([], "dsp", drawn.folder_words)
  line = drawn.with_wildcard("{if is_linked { "lib" } else { "../shared" }}/{folder}", wildcard)
  with_files([("old/user", line), ("old/wavefolder.h", "")], () => {
    for name in ["old_wavefolder.h", "stm_wavefolder.ld", "wavefolder.h", "v1/wavefolder.h"] {
      for top in ["shared/{folder}", "old/doc"] { write_file("{top}/{name}", "") }
    }

    file_details.make_symlink("../shared", "old/lib")
    expect_one_line(run_command(clone).stdout, unfollowed)
    expect read_file("new/user") == line.replace("wavefolder", "ringmod")
  })
}
