// Where links lead in the copy, and what's learned from the shared folders that they reach.
import file_details
import system
import server/scenarios { read_file, run_command, write_file }
import ../main { clone, shared_line, with_files, with_locked_folder }

test "a link to what's skipped is copied and listed" with scenarios {
  target = each("build", "build/a.hex", "src/a.o", "src/../build/.")
  with_files([("old/build/a.hex", ""), ("old/src/a.o", "")], () => {
    file_details.make_symlink(system.any_path(target), "old/firmware")
    expect run_command("{clone} --skip build --skip '*.o'").stdout
      == "firmware: this link leads to something that isn't copied\n"
    expect file_details.link_target("new/firmware") == target.bytes
  })
}

test "a link to what's skipped has its target renamed" with scenarios {
  with_files([("old/build/wavefolder.hex", "")], () => {
    file_details.make_symlink("build/wavefolder.hex", "old/firmware")
    expect run_command("{clone} --skip build").stdout
      == "firmware: this link leads to something that isn't copied\n"
    expect file_details.link_target("new/firmware") == "build/ringmod.hex".bytes
  })
}

test "a link goes around what's skipped on its way" with scenarios {
  (target, new_target) = each(
    ("lib/wavefolder.h", "../shared/wavefolder.h"),
    ("build/main.c", "ringmod.c"),
    ("build/../wavefolder.c", "ringmod.c"),
    ("/here/old/build/main.c", "/here/new/ringmod.c"),
  )

  with_files([("shared/wavefolder.h", ""), ("old/wavefolder.c", ""), ("old/build/a", "")], () => {
    file_details.make_symlink("../shared", "old/lib")
    file_details.make_symlink("../wavefolder.c", "old/build/main.c")
    file_details.make_symlink(system.any_path(target), "old/link")
    expect run_command("{clone} --skip build --skip lib").stdout
      == if target.starts_with("lib") { shared_line("link:target", "wavefolder") } else { "" }
    expect file_details.link_target("new/link") == new_target.bytes
  })
}

test "a link goes around the history on its way" with scenarios {
  history = each(".git", ".hg", ".svn")
  with_files([("shared/libwavefolder.a", ""), ("old/s.sh", "")], () => {
    write_file("old/{history}/hooks/other", "")
    for (link, target) in [
      ("{history}/hooks/pre", "../../s.sh"),
      ("{history}/s", "../../shared"),
      ("h", "{history}/hooks/pre"),
      ("x", "{history}/s/libwavefolder.a"),
    ] {
      file_details.make_symlink(system.any_path(target), system.any_path("old/{link}"))
    }

    expect run_command(clone).stdout
      == "{history}: not copied: the old product's history\n"
        + shared_line("x:target", "libwavefolder")
    expect file_details.link_target("new/h") == "s.sh".bytes
    expect file_details.link_target("new/x") == "../shared/libwavefolder.a".bytes
  })
}

test "a pattern that fits no entry changes no link" with scenarios {
  with_files([("old/a", "")], () => {
    file_details.make_symlink("gone/../a", "old/link")
    expect run_command("{clone} --skip gone --skip old --skip . --skip ..").stdout
      == "link: this link couldn't be followed in the project either\n"
    expect file_details.link_target("new/link") == "gone/../a".bytes
  })
}

test "a link into a folder that can't be read keeps its target" with scenarios {
  with_locked_folder(each(0o000, 0o444), "", () => {
    file_details.make_symlink("../shared/dsp/wavefolder.h", "old/common.h")
    expect run_command(clone).stdout
      == shared_line("common.h:target", "wavefolder")
        + "common.h: this link couldn't be followed in the project either\n"
    expect file_details.link_target("new/common.h") == "../shared/dsp/wavefolder.h".bytes
  })
}

test "a linked folder that can't be read is listed, and its link still reaches it" with scenarios {
  with_locked_folder(each(0o000, 0o111, 0o444), "", () => {
    file_details.make_symlink("../shared", "old/lib")
    expect run_command(clone).stdout
      == "/here/shared: can't be read, so its names weren't learned\n"
    expect file_details.link_target("new/lib") == "../shared".bytes
  })
}

test "the rest of a linked folder is learned if a part of it can't be read" with scenarios {
  with_locked_folder(0o755, "WaveFolder.conf#top wave_folder_table WaveFolder", () => {
    write_file("shared/WaveFolder.conf", "")
    write_file("shared/more/wavefolder_table.h", "")
    file_details.chmod("shared/dsp", 0o000)
    file_details.make_symlink("../shared", "old/lib")
    expect run_command(clone).stdout
      == "/here/shared/dsp: can't be read, so its names weren't learned\n"
        + shared_line("user:1", "WaveFolder")
        + shared_line("user:1", "wave_folder_table")
    expect read_file("new/user") == "WaveFolder.conf#top wave_folder_table RingMod"
  })
}

test "a skipped link still shows which parts are shared" with scenarios {
  text = "WaveFolder.conf wave_folder_table wave_folder_panel"
  with_files([("old/user", text), ("old/build/wave_folder_panel.png", "")], () => {
    for name in ["WaveFolder.conf", "wavefolder_table.h", "wave_folder_panel.svg"] {
      write_file("shared/{name}", "")
    }

    file_details.make_symlink("/here/shared", system.any_path(each("old/lib", "old/build/parts")))
    expect run_command("{clone} --skip build --skip lib").stdout
      == shared_line("user:1", "WaveFolder") + shared_line("user:1", "wave_folder_table")
    expect read_file("new/user") == "WaveFolder.conf wave_folder_table ring_mod_panel"
  })
}
