const buried = "inside a longer word"

expect read_line("leave \"libwf\": {buried}")
  == Line { place: none, verb: :leave, term: "libwf", verdict: :buried }

expect read_line(`my "doc": a.md:7: change "Wave": "Folder": the name# not leave "x": the name`)
  == Line { place: `my "doc": a.md:7`, verb: :change, term: `Wave": "Folder`, verdict: :certain }

test "a line of another form isn't read" {
  start =
    each(`keep "a"`, `Leave "a"`, "leave a", `leave "a`, `leave ""`, `: leave "a"`, `doc leave "a"`)
  expect read_line("{start}: {buried}") fails Misreading.other_form
  expect read_line(`leave "a"`) fails Misreading.other_form
}

test "a reason has to be one that a match can have, in full" {
  reason = each(
    "inside a longer",
    "{buried} too",
    "as decided",
    "this path won't reach the right place from the copy",
  )

  expect read_line("leave \"a\": {reason} # 1") fails Misreading.unknown_reason
}

// What could be taken for a part of a line.
table Scrap | text: Str {
  quote     | `"`
  colon     | ": "
  ending    | `": the name`
  comment   | " # "
  verb      | `: change "`
  line      | "\n"
  accented  | "é"
}

test "a line of the sheet is read as it was written, whatever its term and its path have" (
  in_term: List<Scrap>,
  in_path: List<Scrap>,
  verdict: Verdict,
) {
  text = "Wave<{in_term.map(scrap => scrap.text).join("")}>Folder"
  span = Span { start: 0, end: text.size }
  var sheet = Sheet()
  path = in_path.map(scrap => scrap.text).join("")
  sheet.add(path, "1", text, Match { span, verdict, replacement: "" })
  for line in sheet.lines() {
    verb: Verb = if verdict.is_replaced { :change } else { :leave }
    expect read_line(line) == Line { place: none, verb, term: term(text, span), verdict }
  }

  expect sheet.lines().size == Int(verdict is not :kept)
}
