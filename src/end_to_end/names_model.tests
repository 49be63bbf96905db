// A model of NOTES.md's rules 4, 5 and 8, for any pair of names. Each word of an old name
// starts with a letter that's nowhere else, so that a text has only the matches put in it.
import server/scenarios { read_file, run_command, write_file }
import ../main { change_all_on_sheet, with_files }

table Letter | small: Str | capital: Str {
  a          | "a"        | "A"
  s          | "s"        | "S"
  t          | "t"        | "T"
  accented   | "ü"        | "Ü"
  cyrillic   | "д"        | "Д"
}

table Alphabet | initials: Str | capitals: Str {
  latin        | "kcfgjm"      | "KCFGJM"
  accented     | "éçñøåî"      | "ÉÇÑØÅÎ"
  greek        | "βγδλπω"      | "ΒΓΔΛΠΩ"
}

type Case = small | capitals | capitalized
type Letters = List<Letter> where 2 <= it.size <= 4
data DrawnWord { alphabet: Alphabet, rest: Letters }
type DrawnWords = List<DrawnWord> where 1 <= it.size <= 3

// `number` picks the word's first letter.
fn DrawnWord.written(self, number: Size, case: Case) -> Text {
  initials = if case is :small { @alphabet.initials } else { @alphabet.capitals }
  rest = @rest.map(letter => if case is :capitals { letter.capital } else { letter.small })
  "{initials.char_list()[number]}{rest.join("")}"
}

table Gap     | text: Str | is_parting: Bool {
  nothing     | ""        | false
  space       | " "       | false
  hyphen      | "-"       | false
  underscore  | "_"       | false
  underscores | "__"      | false
  url         | "%20"     | false
  shell       | `\ `      | false
  markdown    | `\_`      | false
  en_dash     | "–"       | false
  dot         | "."       | false
  comma       | ", "      | true
  comment     | "\n// "   | true
  escape      | `\n`      | true
  reference   | "&#10;"   | true
  tag         | "<br>"    | true
}

// How each word is written, and what comes before each but the first.
data Style { cases: [Case; 3], gaps: [Gap; 2] }

fn Style.written(self, name: [DrawnWord], first_number: Size) -> Text {
  var text = ""
  for index, word in name {
    if index > 0 { text.add(@gaps[index - 1].text) }
    text.add(word.written(first_number + index, @cases[index]))
  }

  text
}

// Returns the style that a name of `count` words shows, for one of `new_count`.
fn Style.carried_over(self, count: Size, new_count: Size) -> Style {
  if count == new_count { return self }
  gap = @gaps[..count - 1].first_where(each_gap => each_gap is not :nothing) else Gap.nothing
  Style { cases: [@cases[0], @cases[count - 1], @cases[count - 1]], gaps: [gap, gap] }
}

type Burial = whole | after_letter | before_digit
data Occurrence { style: Style, burial: Burial }
type Occurrences = List<Occurrence> where 1 <= it.size <= 8

// What an occurrence is in the project and in the copy, and what the list says of it.
data Outcome { before: Text, after: Text, message: Text? }

fn Occurrence.outcome(self, from: [DrawnWord], to: [DrawnWord]) -> Outcome {
  (spelling, gaps) = (@style.written(from, 0), @style.gaps[..from.size - 1])
  if gaps.any(gap => gap.is_parting) {
    message = "left \"{spelling.replace("\n", `\n`)}\": its words may only meet by chance"
    return Outcome { before: spelling, after: spelling, message }
  }

  buried = match (@burial, @style.cases[0]) {
    (:before_digit, _) => "{spelling}2"
    (:after_letter, :small) => "z{spelling}"
    (:after_letter, :capitals) => "Z{spelling}"
    else => {
      after = @style.carried_over(from.size, to.size).written(to, 3)
      odd = "changed \"{spelling}\" to \"{after}\": its separator is unusual"
      return Outcome { before: spelling, after, message: if gaps.has(:dot) { odd } else { none } }
    }
  }

  Outcome { before: buried, after: buried, message: "left \"{buried}\": inside a longer word" }
}

test "for any names, the copy and the printed list are as a model says" (
  from: DrawnWords,
  to: DrawnWords,
  typed_case: Case,
  occurrences: Occurrences,
) with scenarios {
  var text = "", copied = "", listed = ""
  for occurrence in occurrences {
    outcome = occurrence.outcome(from, to)
    if outcome.message is some(message) { listed.add("text:{text.count("\n") + 1}: {message}\n") }
    text.add("({outcome.before}) zz\n")
    copied.add("({outcome.after}) zz\n")
  }

  typed = Style { cases: [typed_case; 3], gaps: [Gap.space, :hyphen] }
  with_files([], () => {
    write_file("old/text", text)
    run = run_command("old new --from '{typed.written(from, 0)}' --to '{typed.written(to, 3)}'")
    expect read_file("new/text") == copied
    expect run.stdout == listed
  })
}

// Returns what an occurrence becomes if the maker changes it, or none if that's refused.
fn Occurrence.changed(self, from: [DrawnWord], to: [DrawnWord]) -> Text? {
  is_parted = @style.gaps[..from.size - 1].any(gap => gap.is_parting)
  if is_parted and from.size != to.size { return none }
  after = @style.carried_over(from.size, to.size).written(to, 3)
  @outcome(from, to).before.replace(@style.written(from, 0), after)
}

test "for any names, a match that's decided is changed as a model says" (
  from: DrawnWords,
  to: DrawnWords,
  occurrence: Occurrence,
) with scenarios {
  typed = Style { cases: [Case.small; 3], gaps: [Gap.space, :hyphen] }
  command = "old new --from '{typed.written(from, 0)}' --to '{typed.written(to, 3)}'"
  with_files([("old/text", occurrence.outcome(from, to).before)], () => {
    change_all_on_sheet(command)
    (run, copied) = (run_command("{command} --decide d.txt"), occurrence.changed(from, to))
    expect read_file("new/text") == copied
    expect (run.exit_code, run.stdout) == (if copied is none { 2 } else { 0 }, Text(""))
  })
}
