fn divided(text: [u8]) -> Text {
  split(text).map(span => span.of(text).utf8_lossy()).join("|")
}

test "separators and capitals divide words" {
  expect divided("  wave-folder_pro.h ") == "wave|folder|pro|h"
  expect divided("modelWaveFolder") == "model|Wave|Folder"
  expect divided("DualVCOBank") == "Dual|VCO|Bank"
  expect divided("WAVEFOLDER") == "WAVEFOLDER"
  expect divided("") == ""
}

test "digits and plurals continue a word" {
  expect divided("plaits2 TB303Voice v2wave") == "plaits2|TB303|Voice|v2wave"
  expect divided("0xEF \\xAD") == "0xEF|xAD"
  expect divided("LFOs LFOscillator") == "LFOs|LF|Oscillator"
}

expect divided("my%20wave x20wave %2520wave") == "my|wave|x20wave|2520wave"

test "letters outside ASCII are letters, and punctuation is not" {
  expect divided("größeÜber “wave”") == "größe|Über|wave"
  expect divided("cafe\u{301}s") == "cafe\u{301}s"
  expect divided("これはWaveです") == "これは|Wave|です"
}

test "a byte of an older encoding continues a word" {
  latin_1 = concat(["caf", [0xe9], "s"])
  expect split(latin_1) == [Span { start: 0, end: 5 }]
}

test "the words hold all of a text but its gaps" (text: Text) {
  spaced = text.replace("%20", " ")
  letters = spaced.char_list().filter(char => kind_of(char) is not :gap).map(char => "{char}")
  expect divided(text).replace("|", "") == letters.join("")
}
