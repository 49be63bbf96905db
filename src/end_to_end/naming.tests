// Styles, abbreviations, accents, and the longer names that are kept or learned.
import file_details
import unicode
import server/scenarios { CommandResult, read_file, run_command, write_file }
import ../main { clone, with_files, with_project }

test "a new name with more words follows each match's style" with scenarios {
  with_files([("old/a.txt", "waveFolder\nWAVE_FOLDER_H\nwave-folder\nWave folder\n")], () => {
    expect run_command("old new --from 'Wave Folder' --to 'Dual Ring Mod' --all") == CommandResult {
      stdout: """
        a.txt:1: changed "waveFolder" to "dualRingMod": the name
        a.txt:2: changed "WAVE_FOLDER_H" to "DUAL_RING_MOD_H": the name
        a.txt:3: changed "wave-folder" to "dual-ring-mod": the name
        a.txt:4: changed "Wave folder" to "Dual ring mod": the name

        """,
      stderr: "reclone: made new: 4 replacements, 0 to check\n",
    }

    expect read_file("new/a.txt") == "dualRingMod\nDUAL_RING_MOD_H\ndual-ring-mod\nDual ring mod\n"
  })
}

test "--also settles an abbreviation" with scenarios {
  with_project(() => {
    write_file("old/wfold.c", "wf")
    expect run_command("{clone} -n").stdout == """
      wfold.c:name: left "wfold": it may be short for the name
      wfold.c:1: left "wf": it may be the name's initials

      """
    expect run_command("{clone} --also wfold=rmod --also WF=RG").stdout == ""
    expect read_file("new/rmod.c") == "rg"
  })
}

test "--also covers every style, and --all lists each match with its reason" with scenarios {
  with_files([("old/wfold.c", "wfold_init(WFOLD_PIN);\nwvfldr wave.folder\nwf\n")], () => {
    expect run_command("{clone} --also wfold=rmod --all") == CommandResult {
      stdout: """
        rmod.c:name: changed "wfold" to "rmod": the name
        rmod.c:1: changed "wfold_init" to "rmod_init": the name
        rmod.c:1: changed "WFOLD_PIN" to "RMOD_PIN": the name
        rmod.c:2: left "wvfldr": it may be short for the name
        rmod.c:2: changed "wave.folder" to "ring.mod": its separator is unusual
        rmod.c:3: left "wf": it may be the name's initials

        """,
      stderr: "reclone: made new: 4 replacements, 3 to check\n",
    }

    expect read_file("new/rmod.c") == "rmod_init(RMOD_PIN);\nwvfldr ring.mod\nwf\n"
  })
}

test "the name of a folder beside the project is left alone, as is a kept one" with scenarios {
  with_project(() => {
    write_file("wave-folder-pro/notes", "")
    write_file("wave-folder-manual.txt", "")
    write_file("old/notes", "Wave Folder manual\nWave Folder Pro\nWave Folder Lite")
    expect run_command("{clone} --keep wave-folder-lite").stdout
      == "notes:2: left \"Wave Folder Pro\": a longer name, which a folder beside the project has\n"
    expect read_file("new/notes") == "Ring Mod manual\nWave Folder Pro\nWave Folder Lite"
  })
}

test "a compound is renamed unless it's kept or a neighbor's name" with scenarios {
  longer = "Wave Folder Pro\nWave Folder Lite\n"
  text = "{longer}Wave Folder, Pro tip\nWaveFolderWidget\n"
  with_files([("wave-folder-pro/a", "x\n"), ("old/a.md", text)], () => {
    expect run_command("{clone} --keep 'Wave Folder Lite' --all") == CommandResult {
      stdout: """
        a.md:1: left "Wave Folder Pro": a longer name, which a folder beside the project has
        a.md:2: left "Wave Folder Lite": given to --keep
        a.md:3: changed "Wave Folder" to "Ring Mod": it may be part of a longer name
        a.md:4: changed "WaveFolderWidget" to "RingModWidget": the name

        """,
      stderr: "reclone: made new: 2 replacements, 2 to check\n",
    }

    expect read_file("new/a.md") == "{longer}Ring Mod, Pro tip\nRingModWidget\n"
  })
}

test "a longer name is left alone if it has punctuation in it" with scenarios {
  with_project(() => {
    write_file("Sample & Hold - Lite/notes", "")
    write_file("old/notes", "Sample & Hold Pro\nSample & Hold (v2)\nSample & Hold - Lite")
    kept = "--keep 'Sample & Hold Pro' --keep 'Sample & Hold (v2)'"
    expect run_command("old new --from 'Sample & Hold' --to orb {kept}").stdout
      == "notes:3: left \"Sample & Hold - Lite\": a longer name, which a folder beside the project has\n"
    expect read_file("new/notes") == read_file("old/notes")
  })
}

test "a kept name that wraps to the next line isn't changed in silence" with scenarios {
  with_project(() => {
    write_file("old/notes", "// See the Wave Folder\n// Pro manual.")
    expect run_command("{clone} --keep 'Wave Folder Pro'").stdout
      == "notes:1: changed \"Wave Folder\" to \"Ring Mod\": it may be part of a longer name\n"
  })
}

test "the folder around the project is listed if it can't be read" with scenarios {
  with_project(() => {
    write_file("modules/old/notes", "")
    file_details.chmod("modules", 0o311)
    expect run_command("modules/{clone}").stdout
      == "/here/modules: can't be read, so its names weren't learned\n"
  })
}

test "an accent is found whether or not it's stored apart from its letter" with scenarios {
  with_project(() => {
    write_file("old/E\u{301}cho", "\u{e9}cho")
    expect run_command("old new --from \u{e9}cho --to \u{fc}ber").stdout == ""
    expect read_file("new/U\u{308}ber") == "\u{fc}ber"
  })
}

test "a kept name is left alone if its accent is stored apart from its letter" with scenarios {
  with_project(() => {
    write_file("old/notes", "E\u{301}cho Pro")
    expect run_command("old new --from \u{e9}cho --to orb --keep '\u{e9}cho pro'").stdout == ""
    expect read_file("new/notes") == "E\u{301}cho Pro"
  })
}

fn in_form(text: Str, is_apart: Bool) -> Text {
  if is_apart { unicode.nfd(text) } else { unicode.nfc(text) }
}

test "every name is found in either form of its accents, whichever it was given in" with scenarios {
  (is_given_apart, is_written_apart) = (each(false, true), each(false, true))
  options = "--from écho --to écho-été --keep écho-pro --also ék=orb"
  with_project(() => {
    write_file(in_form("écho-lite/notes", is_given_apart), "")
    write_file(in_form("shared/écho_table.h", is_given_apart), "")
    file_details.make_symlink("../shared", "old/lib")
    unchanged = "écho pro, écho lite, écho table, écho été"
    write_file("old/notes", in_form("{unchanged}, ék, écho", is_written_apart))
    expect run_command(in_form("old new {options}", is_given_apart)).stdout.lines().size == 3
    expect read_file("new/notes") == in_form("{unchanged}, orb, échoété", is_written_apart)
  })
}
