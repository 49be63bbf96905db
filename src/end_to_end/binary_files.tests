// Which files are binary, and what's listed of them and of other encodings.
import server/scenarios { CommandResult, read_file, read_file_bytes, run_command, write_file }
import ../main { clone, with_files, with_project }

test "a binary file is copied byte for byte, however late it shows" with scenarios {
  data = concat([each("", "%PDF-", "x".repeat(20_000)), " wavefolder ", each("\u{0}", "\u{2}")])
  with_project(() => {
    write_file("old/wavefolder.bin", data)
    expect run_command(clone).exit_code == 0
    expect read_file_bytes("new/ringmod.bin") == data
  })
}

test "a PDF is binary, and Latin-1 is text" with scenarios {
  with_project(() => {
    write_file("old/panel.pdf", "%PDF-1.4 (Wave Folder)")
    write_file("old/notes", concat([[0xa9], " Wave Folder\r\n"]))
    expect run_command(clone).exit_code == 0
    expect read_file("new/panel.pdf") == "%PDF-1.4 (Wave Folder)"
    expect read_file_bytes("new/notes") == concat([[0xa9], " Ring Mod\r\n"])
  })
}

test "a sample with the byte 127 is binary, as is a PDF with a late header" with scenarios {
  (pdf, sample) = ("\r\n%PDF-1.4\n(Wave Folder)\n", "z}\u{7f}~\{Wf_x|\u{7f}}")
  with_files([("old/a.pdf", pdf), ("old/b.raw", sample)], () => {
    write_file("old/c.txt", "The Wave Folder manual begins with %PDF-1.4\n")
    expect run_command(clone) == CommandResult {
      stdout: "a.pdf: a binary file that still has the old name in it\n",
      stderr: "reclone: made new: 1 replacement, 1 to check\n",
    }

    expect read_file("new/a.pdf") == pdf and read_file("new/b.raw") == sample
    expect read_file("new/c.txt") == "The Ring Mod manual begins with %PDF-1.4\n"
  })
}

test "each byte makes a file binary, or hides a PDF's header, just as README.md says"
    with scenarios {
  set_time_limit(120s)
  (header, padding) = (each("", "%PDF-"), " ".repeat(each(0, 1)))
  with_project(() => {
    for byte in 0..256 {
      write_file("old/{byte}", concat([padding, [u8(byte)], header, " wavefolder"]))
    }

    expect run_command(clone).exit_code == 0
    for byte in 0..256 {
      is_control = byte is 0..=6 | 14..=25 | 28..=31 | 127
      is_binary = is_control or (header != "" and byte is 9..=13 | 32)
      expect (read_file_bytes("new/{byte}") == read_file_bytes("old/{byte}")) == is_binary
    }
  })
}

test "a PDF is binary wherever a chunk ends before or in its header" with scenarios {
  set_time_limit(120s)
  data = "{"\n".repeat(each(1 << 14, 1 << 16, 1 << 18) - each(0, 2, 5))}%PDF- wavefolder"
  with_files([("old/a", data)], () => {
    expect run_command(clone).exit_code == 0 and read_file("new/a") == data
  })
}

test "a binary file that has the old name in it is listed" with scenarios {
  with_project(() => {
    write_file("old/firmware", "\u{0}WAVE FOLDER\u{0}wavefolder")
    write_file("old/sample", "\u{0}WF_PIN wave")
    write_file("old/utf16", "Wave Folder".bytes.flat_map(byte => [byte, 0]))
    expect run_command(clone).stdout == """
      firmware: a binary file that still has the old name in it
      utf16: a binary file that still has the old name in it

      """
  })
}

test "a file is listed if it has an accented name in UTF-16 or Latin-1" with scenarios {
  latin_1 = concat([[0xc9], "cho\n"])
  with_project(() => {
    write_file("old/latin1", latin_1)
    write_file("old/utf16", latin_1.flat_map(byte => [byte, 0]))
    expect run_command("old new --from écho --to orb").stdout == """
      latin1: a text that still has the old name in it, in another encoding than UTF-8
      utf16: a binary file that still has the old name in it

      """
    expect read_file_bytes("new/latin1") == latin_1
  })
}
