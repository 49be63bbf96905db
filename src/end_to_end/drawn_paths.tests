// The ways in which a maker might write a path, for the tests that draw one.

pub table PathWord | text: Str {
  plain            | "Parts"
  small            | "old"
  version          | "v1.2"
  bracketed        | "(A)"
  joined           | "R&D"
  accented         | "Pièces"
}

pub table Lead | text: Str {
  nothing      | ""
  flag         | "-I"
  option       | "--include="
  variable     | "$HERE/"
  braces       | "$\{KIPRJMOD}/"
  brackets     | "$(ROOT)/"
  both         | "-L$\{ROOT}/"
  script       | "-T"
  response     | "@"
  template     | "@srcdir@/"
  quoted       | `"$HERE"/`
  command      | `-I"$(dirname "$0")"/`
  make_dir     | "$(HERE)"
  prefix       | "-I$\{HERE}"
  batch        | "%HERE%/"
  comment      | "//"
}

pub table Tail | text: Str {
  nothing      | ""
  fragment     | "#top"
  query        | "?raw=1"
  line         | `\n`
  place        | ":12"
  dash         | "—see"
}

pub table Slash | text: Str {
  forward       | "/"
  backward      | `\`
  doubled       | `\\`
}

pub type PathWords = List<PathWord> where it.size <= 2

pub type Quoting =
  | double
  | single
  | escaped_double
  | each_name
  | only_folder
  | backslashes
  | percents

pub data DrawnPath {
  lead: Lead,
  tail: Tail,
  quoting: Quoting,
  slash: Slash,
  folder_words: PathWords,
  words_before: PathWords,
  words_after: PathWords,
  is_in_folder_name: Bool,
}

pub fn spaced(before: [PathWord], middle: Str, after: [PathWord]) -> Text {
  (before.map(word => word.text) + [middle] + after.map(word => word.text)).join(" ")
}

pub fn DrawnPath.file(self, top: Str, name: Str) -> Text {
  ending = if @is_in_folder_name { "/table.h" } else { ".h" }
  "{spaced([], top, @folder_words)}/{spaced(@words_before, name, @words_after)}{ending}"
}

fn with_backslashes(path: Str) -> Text {
  path.char_list()
    .map(char => if char is ' ' | '(' | ')' | '&' { "\\{char}" } else { "{char}" })
    .join("")
}

// A path has backslashes for its slashes or for its escapes, but not for both.
pub fn DrawnPath.slashed(self, path: Str) -> Text {
  if @quoting is :only_folder | :backslashes { path } else { path.replace("/", @slash.text) }
}

pub fn DrawnPath.line(self, plain_path: Str) -> Text {
  lead = if @lead is :quoted | :command | :comment {
    Text(@lead.text)
  } else {
    @slashed(@lead.text)
  }

  (path, tail) = (@slashed(plain_path), @tail.text)
  (outer, inner) = if lead.has('"') { (lead[..], "") } else { ("", lead[..]) }
  (folder, some(name)) = plain_path.cut_last('/') else panic("a drawn path has a folder")
  names = plain_path.split('/').list()
  written = match @quoting {
    :double => "{outer}\"{inner}{path}{tail}\""
    :single => "{outer}'{inner}{path}{tail}'"
    :escaped_double => "\"cc {outer.replace(`"`, `\"`)}\\\"{inner}{path}{tail}\\\"\""
    :each_name => "{lead}{@slashed(names.map(part => "'{part}'").join("/"))}{tail}"
    :only_folder => "{outer}\"{inner}{folder}\"/{with_backslashes(name)}{tail}"
    :backslashes => "{lead}{with_backslashes(path)}{tail}"
    :percents => "{lead}{@slashed(names.map(part => part.percent_encode()).join("/"))}{tail}"
  }

  "it's \"a\" {written} 'b'\n"
}

// Returns the path as `line` has it, less its quotes.
pub fn DrawnPath.shown(self, path: Str) -> Text {
  (folder, some(name)) = path.cut_last('/') else panic("a drawn path has a folder")
  match @quoting {
    :double | :single | :escaped_double | :each_name => @slashed(path)
    :only_folder => "{folder}/{with_backslashes(name)}"
    :backslashes => with_backslashes(path)
    :percents => @slashed(path.split('/').map(part => part.percent_encode()).join("/"))
  }
}

// Any run of these makes a jumble of paths, quotes and matches.
pub const scraps: List<Text> = [
  "../",
  `..\`,
  "/",
  `\`,
  `"`,
  "'",
  `\"`,
  " ",
  "\n",
  `\n`,
  "old",
  "shared",
  "/here/",
  "wavefolder",
  "Wave Folder",
  "WF",
  "$A",
  "$(",
  ")",
  "*",
  "~",
  "-I",
  "://",
  "<",
  ">",
  ".",
  "%20",
  "é",
  "?",
  "[",
  "]",
  "\{",
  ",",
  "}",
  "&",
  "(",
]

pub type Scrap = Int where 0 <= it < scraps.size
