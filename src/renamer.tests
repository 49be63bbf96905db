import codec
import random
import unicode

fn name(typed: Str) -> Name { names.parse(typed) else panic("a test's name has a letter") }

fn pair(from: Str, to: Str) -> Pair { Pair { old_name: name(from), new_name: name(to) } }

fn renamer(from: Str = "Wave Folder", to: Str = "Ring Mod") -> Renamer { Renamer(pair(from, to)) }

fn Renamer.renamed(self, text: Str) -> Text { matches.apply(text, @find(text)).utf8_lossy() }

fn Renamer.verdicts(self, text: Str) -> List<Verdict> { @find(text).map(found => found.verdict) }

test "whole words are replaced, even inside an identifier" {
  expect renamer().renamed("modelWaveFolder = WaveFolderWidget(WAVE_FOLDER_H, \"wave-folder.svg\")")
    == "modelRingMod = RingModWidget(RING_MOD_H, \"ring-mod.svg\")"
  expect renamer().verdicts("Wave Folder's wavefolder") == [:certain, :certain]
}

test "a match inside a longer word is left alone and listed" {
  text = each("wavefolders", "microwave folder", "libwavefolder.a", "WaveFolder2", "éwavefolder")
  expect renamer().renamed(text) == text
  expect renamer().verdicts(text) == [:buried]
}

test "an unusual separator makes a match uncertain" {
  expect renamer().renamed("wave.folder wave/folder") == "ring.mod wave/folder"
  expect renamer().verdicts("wave.folder wave/folder") == [:odd_separator, :parted]
  expect renamer("Rings").verdicts("during summer") == []
}

test "a buried match doesn't hide a real one that overlaps it" {
  expect renamer("Tom Tom").renamed("atom tom tom") == "atom ring mod"
}

test "a replacement isn't replaced again" {
  expect renamer("Fold", "Fold Fold").renamed("fold, fold") == "foldfold, foldfold"
}

test "a name is found where its first letter has a form outside ASCII" {
  expect renamer("Slew Kit").verdicts("ſlew kit, aſlew kit") == [:certain, :buried]
  expect renamer("Kick").verdicts("\u{212a}ick") == [:certain]
}

test "initials are replaced where they look like a name, and listed" {
  expect renamer().renamed("WF_PIN wf_init WfState useWF wf-panel (WF)")
    == "RM_PIN rm_init RmState useRM rm-panel (RM)"
  expect renamer().verdicts("WF_PIN WF2") == [:initials, :buried]
  expect renamer(to: "Orb").renamed("WF_PIN") == "ORB_PIN"
  expect renamer("Juno 60", "Juno 106").renamed("J60_PIN") == "J106_PIN"
  expect renamer(to: "Wide Filter").verdicts("WF_PIN") == []
}

test "initials that turn up by chance are left alone" {
  expect renamer("Ring Mod", "Orb").verdicts("rm -f firmware; docker run --rm")
    == [:lone_initials, :lone_initials]
  expect renamer("Low Filter").verdicts("LFOs and a shelf") == []
  expect renamer("Envelope Follower").renamed("EF_GAIN = 0xEF; EF BB") == "RM_GAIN = 0xEF; EF BB"
}

test "initials are buried after -D just if they would be replaced without it" {
  var finder = renamer(each("Wave Folder", "Envelope Follower"))
  if each(false, true) { finder.keep(name("WF_REV")) }
  word = each("WF_REV=2", "WF", "wf_rev", "wf", "WFI", "WF2", "EF", "EF_GAIN", "W F")
  is_replaced = finder.renamed("cc {word}") != "cc {word}"
  expect finder.verdicts("cc -D{word}") == if is_replaced { [Verdict.buried][..] } else { [] }
}

expect renamer().verdicts("-DWF_REV -DWfState DWF_REV -IWF_REV") == [:buried, :initials]

test "a clipped name is listed" {
  expect renamer().verdicts(each("wavfold", "WFolder", "wave_fold", "wvfldr")) == [:clipped]
  expect renamer().verdicts("wave, wafer, waffle, folder") == []
}

test "an abbreviation that the maker gives is treated as the name is" {
  told = Renamer(pair("Wave Folder", "Ring Mod"), [pair("wf", "rg"), pair("w-fold", "r-mod")])
  expect told.renamed("wf WFold wfold_init awful") == "rg RMod rmod_init awful"
  expect told.verdicts("wf WFold awful") == [:certain, :certain, :buried]
}

test "a picture in base64 isn't damaged" {
  var rng = random.new(1)
  picture = codec.base64(List.filled_by(57 * 5000, _ => u8(rng.below(256))))
  line_break = each("", "\n", " ", "&#10;")
  wrapped = picture.bytes.chunks(76).map(line => line.utf8_lossy()).join(line_break)
  text = "<image href=\"data:image/png;base64,{wrapped}{line_break}aWFx+Orb==\"/>"
  finder = renamer(each("Wave Folder", "Orb"))
  expect finder.verdicts(text).has(:encoded)
  expect finder.renamed(text) == text
}

type Encoding = base64 | url_safe | ascii85

fn ascii85_group(four: [u8]) -> Text {
  number = Int(four.load_be32(0))
  if number == 0 { return "z" }
  [4, 3, 2, 1, 0].map(power => "{Char(u8(33 + number / 85.pow(power) % 85))}").join("")
}

fn Encoding.encode(self, data: [u8]) -> Text {
  match self {
    :base64 => codec.base64(data)
    :url_safe => codec.base64_url(data)
    :ascii85 => data.chunks(4).map(ascii85_group).join("")
  }
}

table LineBreak | text: Str {
  nothing       | ""
  unix          | "\n"
  windows       | "\r\n"
  old_mac       | "\r"
  indented      | "\n \t"
}

type Width = Int where 60 <= it <= 255
type GroupCount = Int where 15 <= it <= 3000

test "however a picture is encoded and wrapped, it stays, and the names around it are replaced" (
  encoding: Encoding,
  line_break: LineBreak,
  width: Width,
  group_count: GroupCount,
  seed: u32,
) {
  var rng = random.new(seed)
  data = List
    .filled_by(group_count, _ => if rng.below(50) == 0 { 0 } else { rng.below(1 << 32) })
    .flat_map(number => u32(number).be_bytes())
  lines = encoding.encode(data + data).bytes.chunks(width).map(line => line.utf8_lossy())
  picture = lines.join(line_break.text) + if encoding is :ascii85 { "~>" } else { "" }

  // Two letters come by chance in most pictures.
  finder = renamer("Qa", "Orb")
  expect finder.renamed("Qa: \"{picture}\" Qa") == "Orb: \"{picture}\" Orb"
  expect finder.verdicts(picture).all(verdict => verdict.is_uncertain)
}

test "a run of ASCII85 has 60 of its characters, and ends at ~>" {
  fill = "!uz".repeat(18)  // Three more make 60 with the name.
  (text, verdict) = each(
    ("{fill}!!!VCO~>", Verdict.encoded),
    ("a <~VCO!!\n\n\t {fill}!\r\n ~>", Verdict.encoded),
    ("{fill}!!!~> {fill}!!!VCO~>", Verdict.encoded),
    ("{fill}!!VCO~>", Verdict.certain),
    ("{fill}\n   !!VCO~>", Verdict.certain),
    ("{fill}!!!VCO~", Verdict.certain),
    ("{fill}!!!~>VCO", Verdict.certain),
    ("vco!!!!{fill}~>", Verdict.certain),
    ("VCO{each(" ", "\t", " \n", "!v", "!y", "\{", "~", "!é")}!!!!!!{fill}~>", Verdict.certain),
  )

  expect renamer("VCO").verdicts(text) == [verdict]
  expect renamer("Plaits").verdicts("{fill}!!!PLAITS~>") == [:certain]
}

test "a run of base64 has one pair of signs" {
  (before, after) = (each("+", "/", "-", "_"), each("+", "/", "-", "_"))
  is_one_pair = "+/".contains(before) == "+/".contains(after)
  expect renamer("VCO").verdicts("{"aB".repeat(14)}{before}VCO{after}{"aB".repeat(14)}")
    == [if is_one_pair { Verdict.encoded } else { :certain }]
}

test "a longer name is learned even if it looks like base64" {
  var finder = renamer("VCO")
  other = "Analog_Voice_Board_VCO_Tuning_Table_For_The_Low_Octaves_Second_Revision"
  finder.learn(other, :shared_part)
  expect finder.verdicts(each(other, other.upper_ascii())) == [:shared_part]
}

test "a checksum or a long path doesn't pass for base64" {
  checksum = "e3b0c442".repeat(8)
  expect renamer("Orb").renamed("{checksum}  orb.bin") == "{checksum}  ringmod.bin"
  path = "src/main/java/com/example/synth/modules/wavefolder/WaveFolderModule"
  expect renamer().verdicts(path) == [:certain, :certain]
}

test "a longer name is left alone in every spelling" {
  var finder = renamer()
  finder.learn("wave-folder-pro", :longer_name)
  finder.learn("DualWaveFolder", :longer_name)
  text = each(
    "Wave Folder Pro",
    "WAVEFOLDER_PRO_H",
    "wavefolder.pro",
    "myDualWaveFolder",
    "dual wave folder",
  )
  expect finder.verdicts(text) == [:longer_name]
  expect finder.renamed("Wave Folder Project, residual wavefolder")
    == "Ring Mod Project, residual ringmod"
}

test "only the old name with more words is a longer name" {
  var finder = renamer()
  finder.learn(each("wave_folder", "wf-panel", "wavefolders", "folder", ""), :longer_name)
  expect finder.renamed("wave_folder wf-panel") == "ring_mod rm-panel"
}

test "a new name that contains the old one isn't doubled" {
  expect renamer(to: "Wave Folder Pro").renamed("WaveFolder, WaveFolderPro")
    == "WaveFolderPro, WaveFolderPro"
}

test "a kept name can be initials, or a longer word" {
  var finder = renamer("Chord Voicer")
  finder.keep(name("CV"))
  finder.keep(name("libchordvoicer"))
  expect finder.verdicts("CV_IN libchordvoicer chord_voicer") == [:kept, :kept, :certain]
}

// A model of the spec: a text is a row of these, each of which has one right translation.
table Token | before: Str        | after: Str         | buried_count: Int {
  kebab     | "wave-folder"      | "ring-mod"         | 0
  pascal    | "WaveFolder"       | "RingMod"          | 0
  constant  | "MY_WAVE_FOLDER_H" | "MY_RING_MOD_H"    | 0
  compound  | "newWaveFolderUI"  | "newRingModUI"     | 0
  title     | "Wave Folder"      | "Ring Mod"         | 0
  plural    | "wavefolders"      | "wavefolders"      | 1
  prefixed  | "microwave_folder" | "microwave_folder" | 1
  half      | "wave"             | "wave"             | 0
  accented  | "wé"               | "wé"               | 0
}

table Divider | text: Str {
  space       | " "
  line        | "\r\n"
  slash       | "/"
  quote       | "”"
}

test "a text is renamed as a model says" (row: List<(Token, Divider)>) {
  before = row.map(((token, divider)) => "{token.before}{divider.text}").join("")
  after = row.map(((token, divider)) => "{token.after}{divider.text}").join("")
  expect renamer().renamed(before) == after
  expect renamer().verdicts(before).filter(verdict => verdict.is_uncertain)
    == List.filled(row.sum(((token, _)) => token.buried_count), Verdict.buried)
}

// A word of a file's name.
table Part | text: Str {
  plain    | "my"
  number   | "2"
  twenty   | "20"
  flat     | "wavefolder"
  capitals | "WAVEFOLDER"
  pascal   | "WaveFolder"
  plural   | "wavefolders"
  first    | "wave"
  last     | "folder"
  initials | "WF"
  lone     | "wf"
  joined   | "wf_pin"
  clipped  | "wvfldr"
}

test "a link with %20 for its spaces is renamed as its file is" (parts: List<Part>) {
  finder = Renamer(pair("Wave Folder", "Ring Mod"), [pair("20", "30")])
  file = parts.map(part => part.text).join(" ")
  link = file.replace(" ", "%20")
  expect finder.renamed(link) == finder.renamed(file).replace(" ", "%20")
}

test "bytes around the name stay as they are, whatever they are" (
  before: List<u8>,
  after: List<u8>,
) {
  text = concat([before, " WaveFolder ", after])
  found = renamer().find(text)
  if found.size == 1 {
    expect matches.apply(text, found) == concat([before, " RingMod ", after])
  }
}

test "any name finds itself" (typed: Text, noise: List<u8>) {
  old_name = names.parse(typed) else return
  finder = Renamer(Pair { old_name, new_name: name("Ring Mod") })
  expect finder.verdicts(typed).has(:certain)
  _ = matches.apply(noise, finder.find(noise))
}

expect names.parse("%20") is none
expect renamer("Wave%20Folder").renamed("Wave%20Folder wave_folder") == "Ring%20Mod ring_mod"

// What a text may have between two words. Some of these only mean something together.
table Filler | text: Str {
  space      | " "
  comma      | ","
  dash       | "—"
  heart      | "❤\u{fe0f}"
  line       | "\n"
  backslash  | `\`
  escape     | `\n`
  tab        | `\t`
  named      | "&nbsp;"
  decimal    | "&#10;"
  hex        | "&#xA0;"
  ampersand  | "&"
  semicolon  | ";"
  tag        | "<br>"
  long_tag   | "</tspan><tspan\n x=\"0\">"
  less       | "<"
  greater    | ">"
}

type Fillers = List<Filler> where it.size <= 4
type Stray = none_here | other_word | first_word | last_word

// A model of what may part a name's words: returns where each such thing that starts at `at` ends.
fn filler_ends(text: Str, at: Size) -> List<Size> {
  rest = text[at..]
  (char, size) = rest.bytes.decode_char(0) else return []
  var ends = List<Size>()
  if not unicode.is_letter(char) and not unicode.is_digit(char) { ends.push(at + size) }
  if [`\n`, `\r`, `\t`].any(escape => rest.starts_with(escape)) { ends.push(at + 2) }
  if char == '<' and rest.find('>') is some(close) { ends.push(at + close + 1) }
  if char == '&' and rest.find(';') is some(close) {
    body = rest[1..close].trim_prefix("#")
    if body != "" and body.bytes.all(byte => byte.is_letter() or byte.is_digit()) {
      ends.push(at + close + 1)
    }
  }

  ends
}

// Returns each place where the words may end, if they start at `start` with only fillers between.
fn model_ends(text: Str, start: Size, name_words: [Text]) -> List<Size> {
  var ends: List<Size> = [start]
  for index, word in name_words {
    var done = 0
    while index > 0 and done < ends.size {
      for end in filler_ends(text, ends[done]) { ends.push_unique(end) }
      done += 1
    }

    ends = ends.filter(end => text.bytes[end..].starts_with(word)).map(end => Size(end + word.size))
  }

  ends
}

test "wherever only fillers part the name's words, it's replaced or else listed once" (
  row: List<(Fillers, Stray)>,
  has_three_words: Bool,
) {
  name_words: List<Text> = if has_three_words {
    ["Big", "Wave", "Folder"]
  } else {
    ["Wave", "Folder"]
  }

  var text = ""
  for index, (fillers, stray) in row {
    text.add(name_words[index % name_words.size])
    text.add(fillers.map(filler => filler.text).join(""))
    text.add(match stray {
      :none_here => ""
      :other_word => "And"
      :first_word => "<{name_words[0]}>"
      :last_word => "<Folder>"
    })
  }

  found = renamer(name_words.join(" ")).find(text)
  var starts = List<Size>()
  for start in 0..text.size {
    if not model_ends(text, start, name_words).is_empty() { starts.push(start) }
  }

  expect found.map(one => one.span.start) == starts
  for one in found {
    expect model_ends(text, one.span.start, name_words).has(one.span.end)
    spelling = one.span.of(text).replace(`\ `, " ")
    is_usual =
      spelling.replace(" ", "") == name_words.join("").bytes and not spelling.contains("  ")
    expect one.verdict == if is_usual { Verdict.certain } else { :parted }
  }
}

// Returns the text of each match that's listed because its words are parted.
fn Renamer.parted_names(self, text: [u8]) -> List<Text> {
  @find(text).filter(one => one.verdict is :parted).map(one => one.span.of(text).utf8_lossy())
}

expect renamer().verdicts(`Wave\ Folder`) == [:certain]

test "a parted name is found in any case, and with a usual separator elsewhere" {
  text =
    each("big%20wave<br>folder", `BIGWAVE\rFOLDER`, "Big、Wave・Fol-der", "Big%20-%20Wave_Folder")
  expect renamer("Big Wave Folder").parted_names(text) == [text]
  expect renamer().parted_names(concat(["Wave", [0xa0], "Folder"])).size == 1
}

test "another word, or a longer one, means that there's no parted name" {
  text = each(
    "microwave, folder",
    "wave, folders",
    "wave<b>and</b>folder",
    "wave, 2, folder",
    "wave 和 folder",
    "wave\u{301}, folder",
    "wave <br folder",
    "wave &amp folder",
    "wave &#z; folder",
    `wave\xfolder`,
  )
  expect renamer().verdicts(text) == []
  expect renamer().parted_names(concat(["wave ", [0xe0], " folder"])) == []
}

test "initials and a name of one word aren't looked for in parts" {
  expect renamer("wavefolder").parted_names("wave, folder<br>wave<br>folder") == []
  expect renamer().verdicts("W, F") == []
}

test "a word of the name may look like markup" {
  expect renamer("Filter Amp").parted_names("Filter &amp; Amp") == ["Filter &amp; Amp"]
  expect renamer("Wave Table").parted_names(`Wave</table>Table, wave,\table`)
    == ["Wave</table>Table", `wave,\table`]
  expect renamer().parted_names("Wave<Folder> x = wave&folder;") == ["Wave<Folder", "wave&folder"]
}

test "a parted name doesn't hide an abbreviation, and may be one" {
  told = Renamer(pair("Wave Folder", "Ring Mod"), [pair("wave", "ring"), pair("w-fold", "r-mod")])
  expect told.renamed("Wave, Folder; W<br>Fold") == "Ring, Folder; W<br>Fold"
  expect told.verdicts("Wave, Folder; W<br>Fold") == [:parted, :certain, :parted]
}

test "a kept name stays off the list when the old name in it is parted" {
  var finder = renamer()
  finder.keep(name("Dual Wave Folder Pro"))
  expect finder.verdicts("Dual Wave<br>Folder Pro, Wave<br>Folder Pro") == [:kept, :parted]
}

test "an escape before a parted name is as a space, but no name after one is renamed" (
  fillers: Fillers,
  is_kept: Bool,
) {
  var finder = renamer()
  if is_kept { finder.keep(name("Wave Folder Pro")) }
  words = "wave{fillers.map(filler => filler.text).join("")}folder pro"
  (spaced, escaped) = ("acme {words}", "acme{each(`\n`, `\r`, `\t`)}{words}")
  is_parted = renamer().verdicts(spaced) != [:certain]
  expect finder.verdicts(escaped) == if is_parted { finder.verdicts(spaced) } else { [:buried] }
  expect finder.renamed(escaped) == escaped
}

expect renamer("Rack").renamed(`..\track`) == `..\track`

// What may come between two words of a longer name, as it's typed or as a text has it.
table Joint  | text: Str {
  space      | " "
  underscore | "_"
  dot        | "."
  dash       | " - "
  ampersand  | " & "
  bracket    | " ("
  angle      | " <"
  apostrophe | "’"
  line       | "\n  // "
}

table Markup | text: Str {
  escape     | `\n`
  reference  | " &amp; "
  tag        | " <b>"
  url        | "%20-%20"
}

// A longer name is Dual Wave Folder Pro, less its first word, its last or neither.
data DrawnLongerName { extra: ExtraWords, joints: [Joint; 3] }
type ExtraWords = first | last | both

fn DrawnLongerName.written(self, before: Str, inside: Str, after: Str) -> Text {
  (first, last) = ("Dual{before}", "{after}Pro")
  "{if @extra is :last { "" } else { first }}Wave{inside}Folder{if @extra is :first { "" } else { last }}"
}

// Returns a renamer that knows this name, and the name as it was typed.
fn DrawnLongerName.taught(self, is_kept: Bool) -> (Renamer, Text) {
  typed = @written(@joints[0].text, @joints[1].text, @joints[2].text)
  var finder = renamer("Wave{@joints[1].text}Folder")
  if is_kept { finder.keep(name(typed)) } else { finder.learn(typed, :longer_name) }
  (finder, typed)
}

test "a longer name is left alone as it was typed, whatever is between its words" (
  drawn: DrawnLongerName,
  is_kept: Bool,
) {
  (finder, typed) = drawn.taught(is_kept)
  expect finder.verdicts("a {typed} z") == [if is_kept { Verdict.kept } else { :longer_name }]
}

test "however a longer name's words are parted, it's kept or else listed" (
  drawn: DrawnLongerName,
  is_kept: Bool,
  joint: Joint,
  markup: Markup?,
) {
  (finder, _) = drawn.taught(is_kept)
  gap = markup?.text else joint.text
  [verdict] = finder.verdicts(drawn.written(gap, " ", gap)) else panic("there's one match")
  expect verdict is :kept or verdict.is_uncertain
}
