// The list and the dry run.
import server/scenarios { CommandResult, run_command, write_file }
import ../main { clone, files_below, with_project }

test "uncertain matches are listed by their place in the copy" with scenarios {
  with_project(() => {
    write_file("old/.git/config", "")
    write_file(
      "old/wavefolders/wavefolder.md",
      "# Wave Folder\n\nLink libwavefolder.a to\nwave.folder, the Wave\nFolder.",
    )
    expect run_command(clone) == CommandResult {
      stdout: """
        .git: not copied: the old product's history
        wavefolders:name: left "wavefolders": inside a longer word
        wavefolders/ringmod.md:3: left "libwavefolder": inside a longer word
        wavefolders/ringmod.md:4: changed "wave.folder" to "ring.mod": its separator is unusual
        wavefolders/ringmod.md:4: left "Wave\\nFolder": its words may only meet by chance

        """,
      stderr: "reclone: made new: 6 replacements, 5 to check\n",
    }
  })
}

test "a dry run prints the same list, and writes nothing" with scenarios {
  with_project(() => {
    rehearsal = run_command("{clone} --all --dry-run")
    expect rehearsal.stderr == "reclone: would make new: 3 replacements, 0 to check\n"
    expect rehearsal.stdout.contains(
      `ring_mod/RingMod.h:1: changed "WAVE_FOLDER_H" to "RING_MOD_H"`
    )
    expect files_below("") == ["old/wave_folder/WaveFolder.h"]
    expect run_command("{clone} --all").stdout == rehearsal.stdout
  })
}

test "a file's name can't forge a line of the list" with scenarios {
  with_project(() => {
    write_file("old/a\n\u{1b}[2J", "wavefolders")
    listed = run_command(clone).stdout
    expect listed.lines().size == 1 and not listed.contains("\u{1b}")
  })
}
