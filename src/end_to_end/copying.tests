// What's copied, and what happens when the copy can't be made.
import file_details
import system
import server/scenarios {
  CommandResult, check_all_or_nothing, check_concurrent, read_file, run_command, write_file,
}
import ../main { clone, failure, files_below, with_files, with_project }

test "paths and text are renamed, and the project stays as it was" with scenarios {
  with_project(() => {
    expect run_command(clone).exit_code == 0
    expect files_below("") == ["new/ring_mod/RingMod.h", "old/wave_folder/WaveFolder.h"]
    expect read_file("new/ring_mod/RingMod.h") == "#define RING_MOD_H\n"
    expect read_file("old/wave_folder/WaveFolder.h") == "#define WAVE_FOLDER_H\n"
  })
}

test "history is left out" with scenarios {
  with_project(() => {
    write_file("old/.git/config", "url = wave-folder")
    write_file("old/.gitignore", "")
    expect run_command(clone).exit_code == 0
    expect files_below("new") == ["new/.gitignore", "new/ring_mod/RingMod.h"]
  })
}

test "history is listed at any depth, and its matches aren't" with scenarios {
  with_files([("old/.git/HEAD", "wavefolder\n"), ("old/sub/.hg/a", "wavefolders\n")], () => {
    write_file("old/.gitignore", "wavefolder.hex\n")
    expect run_command(clone) == CommandResult {
      stdout: """
        .git: not copied: the old product's history
        sub/.hg: not copied: the old product's history

        """,
      stderr: "reclone: made new: 1 replacement, 2 to check\n",
    }

    expect files_below("new") == ["new/.gitignore"]
    expect read_file("new/.gitignore") == "ringmod.hex\n"
  })
}

test "nothing is copied if two files would get one name" with scenarios {
  with_project(() => {
    write_file("old/wave_folder/RingMod.h", "")
    expect run_command(clone) == failure(
      1,
      "wave_folder/RingMod.h and wave_folder/WaveFolder.h would both become ring_mod/RingMod.h",
    )
    expect files_below("new") == []
  })
}

test "nothing is copied if a new name would be too long" with scenarios {
  stem = "x".repeat(242)
  with_project(() => {
    write_file("old/{stem}-Plaits", "plaitsy")
    expect run_command("old new --from Plaits --to 'Ring Modulator' {each("-n", "")}")
      == failure(1, "the name {stem}-RingModulator is too long")
    expect files_below("new") == []
  })
}

test "a name of 255 bytes is copied" with scenarios {
  stem = "x".repeat(241)
  with_project(() => {
    write_file("old/{stem}-Plaits", "plaitsy")
    expect run_command("old new --from Plaits --to 'Ring Modulator'").stdout
      == "{stem}-RingModulator:1: left \"plaitsy\": inside a longer word\n"
  })
}

test "a command that can't be done changes nothing" with scenarios {
  with_project(() => {
    expect run_command("none new --from a --to b") == failure(1, "none: no such file or folder")
    expect run_command("old old --from a --to b") == failure(1, "old: it already exists")
    expect run_command("old a/b --from a --to b") == failure(1, "a/: no such file or folder")
    expect run_command("old old/new --from a --to b")
      == failure(2, "the copy can't be inside the project")
    expect run_command("old new --from _ --to b")
      == failure(2, `the name "_" has no letter or digit`)
    expect run_command("old new --from a --to S&H")
      == failure(2, `the new name "S&H" may only have letters, digits, spaces, - _ and .`)
    expect run_command("old new").exit_code == 2
    expect files_below("") == ["old/wave_folder/WaveFolder.h"]
  })
}

test "nothing is copied if a part of the project can't be read" with scenarios {
  path = each("wave_folder", "wave_folder/WaveFolder.h")
  with_project(() => {
    file_details.chmod(system.any_path("old/{path}"), 0o000)
    expect run_command(clone) == failure(1, "old/{path}: access is denied")
    expect files_below("") == ["old/wave_folder/WaveFolder.h"]
  })
}

test "whatever fails, there's a whole copy or none" with scenarios {
  set_time_limit(120s)
  with_project(() => {
    write_file("old/wavefolder.bin", "\u{0}data")
    check_all_or_nothing(clone)
  })
}

test "two runs at once act as if one ran after the other" with scenarios {
  other = each("old new --from wave-folder --to orb", "old other --from wave-folder --to orb")
  with_project(() => check_concurrent(clone, other, busy: ["busy"]))
}
