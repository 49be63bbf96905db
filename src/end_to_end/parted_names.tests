// Names whose words are parted by punctuation, escapes or tags.
import server/scenarios { read_file, run_command, write_file }
import ../main { left_line, with_project }

fn parted_line(place: Str, spelling: Str) -> Text {
  left_line(place, spelling, "its words may only meet by chance")
}

// Clones a project of one file, and returns the whole list and the copy's text.
fn clone_file(name: Str, text: Str, from: Str = "Wave Folder") -> (Text, Text?) {
  write_file("one/{name}", text)
  listed = run_command("one two --from '{from}' --to 'Ring Mod' --all").stdout
  (listed, read_file("two/{name}"))
}

test "a label on two lines is left and listed" with scenarios {
  text = `(gr_text "WAVE\nFOLDER" (at 1 2))` + "\n" + `(gr_text "Wave\r\nFolder" (at 1 9))`
  with_project(() => {
    (listed, copied) = clone_file("panel.kicad_pcb", text)
    expect listed
      == parted_line("panel.kicad_pcb:1", `WAVE\nFOLDER`)
        + parted_line("panel.kicad_pcb:2", `Wave\r\nFolder`)
    expect copied == text
  })
}

test "a parted name is listed straight after an escape" with scenarios {
  text = [
    `puts("acme\nwave\nfolder");`,
    `puts("acme\twavefolder");`,
    `puts("unwave\nfolder");`,
  ].join("\n")
  with_project(() => {
    (listed, copied) = clone_file("label.c", text)
    expect listed
      == parted_line("label.c:1", `nwave\nfolder`)
        + "label.c:2: left \"twavefolder\": inside a longer word\n"
    expect copied == text
  })
}

test "a name that punctuation or markup parts is left and listed" with scenarios {
  text = """
    Wave<br>Folder.
    Wave&nbsp;Folder.
    Wave~Folder.
    Wave, Folder.
    Wave—Folder.
    The end of a microwave, folder, wave and folder.
    """

  with_project(() => {
    (listed, copied) = clone_file("manual.txt", text)
    expect listed
      == parted_line("manual.txt:1", "Wave<br>Folder")
        + parted_line("manual.txt:2", "Wave&nbsp;Folder")
        + parted_line("manual.txt:3", "Wave~Folder")
        + parted_line("manual.txt:4", "Wave, Folder")
        + parted_line("manual.txt:5", "Wave—Folder")
    expect copied == text
  })
}

test "a match in a tag between the name's words is still replaced" with scenarios {
  with_project(() => {
    (listed, copied) = clone_file(
      "panel.svg",
      "<text><tspan>WAVE</tspan><tspan\n id=\"wave-folder\">FOLDER</tspan></text>\n",
    )
    expect listed
      == parted_line("panel.svg:1", `WAVE</tspan><tspan\n id="wave-folder">FOLDER`)
        + "panel.svg:2: changed \"wave-folder\" to \"ring-mod\": the name\n"
    expect copied == "<text><tspan>WAVE</tspan><tspan\n id=\"ring-mod\">FOLDER</tspan></text>\n"
  })
}

test "the list shows only the ends of a long run of tags" with scenarios {
  text = "Wave{`<path d="M 0,0 L 10,10"/>`.repeat(1000)}Folder"
  with_project(() => {
    (listed, _) = clone_file("panel.svg", text)
    expect listed == parted_line("panel.svg:1", "{text.first_bytes(80)}…{text.last_bytes(80)}")
  })
}

test "a name's own punctuation is listed where it's written as a reference" with scenarios {
  with_project(() => {
    (listed, copied) =
      clone_file("page.html", "<h1>Sample &amp; Hold</h1>\nSample & Hold\n", from: "Sample & Hold")
    expect listed
      == parted_line("page.html:1", "Sample &amp; Hold")
        + "page.html:2: changed \"Sample & Hold\" to \"Ring Mod\": the name\n"
    expect copied == "<h1>Sample &amp; Hold</h1>\nRing Mod\n"
  })
}
