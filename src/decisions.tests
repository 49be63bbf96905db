fn read_lines(lines: [Str]) -> Decisions { parse(lines.join("\n"), can_change_parted: true) }

const rest = `"wf": the name`

test "blank lines, comments and an editor's marks are skipped" {
  file = concat(["\u{feff}# caf", [0xe9], "\r\n \t\r\n  # more\nleave {rest} # why\r\n"])
  expect parse(file, true).covering("wf", :certain, none)
    == [Decision { verb: :leave, line_number: 4 }]
}

test "the decisions that cover a line come with the narrowest first, in any order" {
  var lines: List<Text> = [
    "doc/a.md:7", "./doc/a.md", "doc/", ".", "do", "doc/a.md:70", "/doc",
  ].map(place => "{place}: leave {rest}")
  lines.insert(4, "change {rest}")
  if each(false, true) { lines.reverse() }
  decisions = parse(lines.join("\n"), true)
  found = decisions.covering("wf", :certain, TextLine { path: "doc/a.md", number: "7" })
  expect found.map(decision => lines[decision.line_number - 1].cut(':').0)
    == ["doc/a.md", "./doc/a.md", "doc/", ".", `change "wf"`]
  expect decisions.covering("wf", :certain, none).map(decision => decision.verb) == [:change]
  expect decisions.covering("WF", :certain, none) == []
  expect decisions.covering("wf", :buried, none) == []
}

test "the later of two opposite verbs for one place is refused" {
  expect read_lines([
    "doc: leave {rest}",
    "change {rest}",
    "",
    "./doc/: change {rest}",
  ]) fails BadLine { number: 4, problem: :opposite }
}

test "some matches can be left but not changed" {
  (verdict, problem) = each(
    (Verdict.shared_part, Problem.shared_part),
    (Verdict.clipped, Problem.clipped),
    (Verdict.parted, Problem.word_count),
  )

  expect not parse("leave \"a\": {verdict.reason}", false).is_empty()
  _ = parse("\nchange \"a\": {verdict.reason}", false) catch e {
    expect e == BadLine { number: 2, problem }
    return
  }

  expect false
}

test "a repeated line is used or unused with the first" {
  decisions = read_lines(["leave {rest}", "doc: leave {rest}", "leave {rest}", "doc: leave {rest}"])
  expect decisions.unused_lines(Set.of(decisions.covering("wf", :certain, none))) == [2, 4]
}
