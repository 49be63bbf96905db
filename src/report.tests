import ./matches { Match, Verdict }
import ./words { Span }

type Repeats = Int where 0 <= it <= 2000

test "a match's line is short, however long the match is" (
  piece: List<u8>,
  repeats: Repeats,
  verdict: Verdict,
) {
  text = concat(["Wave", List.filled(repeats, piece).join([]), "Folder"])
  found = Match { span: Span { start: 0, end: text.size }, verdict, replacement: "RingMod" }
  var report = Report(lists_all: true)
  entry = plan.Entry { path: "panel.svg", kind: :file, mode: 0o644 }
  report.add_text(Move { entry, new_path: entry.path }, text, [Outcome { found }])
  expect report.lines[0].char_count() < 1000
  expect report.lines[0].contains(`"Wave`) and report.lines[0].contains(`Folder"`)
}
