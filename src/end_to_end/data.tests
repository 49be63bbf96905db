// Matches in encoded pictures, and names that may be just numbers.
import file_details
import system
import server/scenarios { CommandResult, read_file, run_command, write_file }
import ../main { broken_line, change_all_on_sheet, files_below, left_line, shared_line, with_files }

fn encoded_line(place: Str, spelling: Str) -> Text {
  left_line(place, spelling, "inside what looks like base64")
}

test "a picture in ASCII85 is left and listed" with scenarios {
  text = """
    %!PS-Adobe-3.0 EPSF-3.0
    %%Title: VCO panel
    currentfile /ASCII85Decode filter
    9jqo^BlbD-BleB1DJ+*+F(f,q0JhKF,XGVco_Y,<GL>Cj@.4Gp7d7F!,L7@<6@)0JDEF<G
     9jqo^BlbD-BleB1DJ+*+F(f,q0JhKF<GL>Cj@.4Gp7d7F!,L7@<6@)0JDEF<GBl7Q+F(f,
     Ec5e;VCO;Df~>
    (VCO) show

    """

  with_files([("old/panel.eps", text)], () => {
    expect run_command("old new --from VCO --to LFO") == CommandResult {
      stdout: encoded_line("panel.eps:4", "XGVco_Y") + encoded_line("panel.eps:6", "VCO"),
      stderr: "reclone: made new: 2 replacements, 2 to check\n",
    }

    expect read_file("new/panel.eps") == text.replace("VCO p", "LFO p").replace("(VCO)", "(LFO)")
  })
}

test "a picture in URL-safe base64 is left and listed, and a long path isn't" with scenarios {
  shown = "TUtDgsbZ7qLmn3TKvpus7qJ-VCO-rDpszGFtg1U0xaD3QIlpy_o"
  picture = "\"picture\": \"SKrRk_gXUJs{shown}rasjXtlEk\"}\n"
  path = "Drivers/Board_Support/Analog_Voices/Core_Sources/vco/Tuning_Tables/Octave_Map\n"
  with_files([("old/a.json", "\{\"name\": \"VCO\",\n{picture}"), ("old/b.mk", path)], () => {
    expect run_command("old new --from VCO --to LFO") == CommandResult {
      stdout: encoded_line("a.json:2", shown),
      stderr: "reclone: made new: 2 replacements, 1 to check\n",
    }

    expect read_file("new/a.json") == "\{\"name\": \"LFO\",\n{picture}"
    expect read_file("new/b.mk") == path.replace("vco", "lfo")
  })
}

test "a match in encoded data is changed if it's decided" with scenarios {
  text = "{"aB".repeat(30)}{each("-VCO_", ",VCO~>")}"
  with_files([("old/a", text)], () => {
    sheet = run_command("old new --from VCO --to LFO --sheet").stdout
    expect sheet.starts_with("leave ") and sheet.contains("inside what looks like base64")
    change_all_on_sheet("old new --from VCO --to LFO")
    expect run_command("old new --from VCO --to LFO --decide d.txt").stdout == ""
    expect read_file("new/a") == text.replace("VCO", "LFO")
  })
}

const number_clone = "old new --from 808 --to 909"

fn number_line(place: Str, spelling: Str = "808") -> Text {
  left_line(place, spelling, "it may be just a number")
}

test "a number in a text is left and listed, unless it's joined to a word" with scenarios {
  numbers = "(at 12.808 30.2)\n\{807, 808, 809}\nc.808 1\n"
  text = "{numbers}TR-808 kick_808 808.wav\ntr808\n"
  with_files([("old/808.wav", "x\n"), ("old/a.txt", text)], () => {
    expect run_command(number_clone) == CommandResult {
      stdout: number_line("a.txt:1")
        + number_line("a.txt:2")
        + number_line("a.txt:3")
        + "a.txt:5: left \"tr808\": inside a longer word\n",
      stderr: "reclone: made new: 4 replacements, 4 to check\n",
    }

    expect read_file("new/a.txt") == "{numbers}TR-909 kick_909 909.wav\ntr808\n"
    expect files_below("new") == ["new/909.wav", "new/a.txt"]
  })
}

test "either verb settles a number" with scenarios {
  (verb, count, copied) = each(("change", "1 replacement", 909), ("leave", "0 replacements", 808))
  with_files([("old/a.pcb", "(at 808.5 30.2)\n"), ("old/b.md", "The 808 kick\n")], () => {
    write_file("d.txt", "b.md: {verb} \"808\": it may be just a number\n")
    expect run_command("{number_clone} --decide d.txt") == CommandResult {
      stdout: number_line("a.pcb:1"),
      stderr: "reclone: made new: {count}, 1 to check\n",
    }

    expect read_file("new/a.pcb") == "(at 808.5 30.2)\n"
    expect read_file("new/b.md") == "The {copied} kick\n"
  })
}

// What may be beside a number, and what comes between them.
table Neighbor | text: Str   | is_word: Bool {
  nothing      | ""          | false
  digits       | "12"        | false
  letter       | "x"         | false
  letter_digit | "4k7"       | false
  accented     | "é"         | false
  accent_apart | "e\u{301}"  | false
  letters      | "TR"        | true
  with_accents | "e\u{301}é" | true
  caseless     | "太鼓"      | true
}

table Joiner | text: Str | joins: Bool {
  underscore | "_"       | true
  hyphen     | "-"       | true
  dot        | "."       | true
  slash      | "/"       | true
  doubled    | "__"      | false
  space      | " "       | false
  comma      | ","       | false
  dash       | "–"       | false
}

data Side { neighbor: Neighbor, joiner: Joiner }

fn Side.is_joined_word(self) -> Bool { @neighbor.is_word and @joiner.joins }

fn between(before: Side, name: Str, after: Side) -> Text {
  "({before.neighbor.text}{before.joiner.text}{name}{after.joiner.text}{after.neighbor.text})"
}

test "whatever is around a number, only a word makes it the name in a text, as a model says" (
  before: Side,
  after: Side,
) with scenarios {
  set_time_limit(120s)
  (from, to) = each(("808", "909"), ("٨٠٨", "٩٠٩"), ("80-8", "90-9"), ("A-808", "A-909"))
  (text, renamed) = (between(before, from, after), between(before, to, after))
  is_name = from.has('A') or before.is_joined_word() or after.is_joined_word()
  with_files([("old/text", text)], () => {
    file_details.make_symlink(system.any_path(text), "old/link")
    write_file("old/x {from}", "")
    listed = run_command("old new --from {from} --to {to}").stdout.lines().map(line => Text(line))
    expect read_file("new/text") == if is_name { renamed } else { text }
    expect listed.count(line => line.ends_with(": it may be just a number")) == Int(not is_name)
    expect file_details.link_target("new/link") == renamed.bytes
    expect read_file("new/x {to}") == ""
  })
}

test "a number in a path keeps a shared part's reason, and is checked as decided" with scenarios {
  with_files([("808/a.h", ""), ("old/808.h", ""), ("old/a", "../808/a.h")], () => {
    write_file("old/src/user", "../808.h")
    expect run_command("{number_clone} -n").stdout
      == shared_line("a:1", "/808/a")
        + broken_line("src/user:1", "../808.h")
        + number_line("src/user:1", "/808")
    write_file("d.txt", "change \"808\": it may be just a number")
    expect run_command("{number_clone} --decide d.txt").stdout == shared_line("a:1", "/808/a")
    expect read_file("new/src/user") == "../909.h"
  })
}
