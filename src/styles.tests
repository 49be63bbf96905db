fn respelled(text: Str, from: Str = "Wave Folder", to: Str = "Ring Mod") -> Text {
  old_name = names.parse(from) else panic("a test's name has a letter")
  new_name = names.parse(to) else panic("a test's name has a letter")
  spelling = old_name.spelling_at(text, 0) else panic("the text is a spelling of the name")
  respell(spelling.pieces, new_name)
}

table Style | two_words: Str  | one_word: Str | three_words: Str {
  flat      | "wavefolder"    | "orb"         | "bigringmod"
  flat_caps | "WAVEFOLDER"    | "ORB"         | "BIGRINGMOD"
  one_noun  | "Wavefolder"    | "Orb"         | "Bigringmod"
  camel     | "waveFolder"    | "orb"         | "bigRingMod"
  pascal    | "WaveFolder"    | "Orb"         | "BigRingMod"
  kebab     | "wave-folder"   | "orb"         | "big-ring-mod"
  snake     | "wave_folder"   | "orb"         | "big_ring_mod"
  constant  | "WAVE_FOLDER"   | "ORB"         | "BIG_RING_MOD"
  title     | "Wave Folder"   | "Orb"         | "Big Ring Mod"
  sentence  | "Wave folder"   | "Orb"         | "Big ring mod"
  dotted    | "wave.folder"   | "orb"         | "big.ring.mod"
  url       | "Wave%20Folder" | "Orb"         | "Big%20Ring%20Mod"
  shell     | "Wave\\ Folder" | "Orb"         | "Big\\ Ring\\ Mod"
}

test "every style carries over, however many words the names have" {
  style = each(Style.all)
  expect respelled(style.two_words, to: "orb") == style.one_word
  expect respelled(style.two_words, to: "BIG-RING-MOD") == style.three_words
  expect respelled(style.three_words, "big ring mod", "WaveFolder") == style.two_words
}

test "each word follows its own piece" {
  expect respelled("WAVE_folder") == "RING_mod"
  expect respelled("BigWave_folder", "big wave folder", "tiny ring mod") == "TinyRing_mod"
}

test "one word shows no separator, so the new name is run together" {
  expect respelled("plaits", "Plaits") == "ringmod"
  expect respelled("Plaits", "Plaits") == "RingMod"
  expect respelled("PLAITS", "Plaits") == "RINGMOD"
  expect respelled("waveFolder", "wavefolder") == "ringMod"
}

test "an acronym's capitals belong to the name" {
  expect respelled("Dual VCO", "Dual VCO") == "Ring Mod"
  expect respelled("dual VCO", "Dual VCO") == "ring mod"
  expect respelled("dualVCO", "Dual VCO") == "ringMod"
  expect respelled("DUAL_VCO", "Dual VCO") == "RING_MOD"
  expect respelled("Wave Folder", to: "Dual VCO") == "Dual VCO"
  expect respelled("wave_folder", to: "Dual VCO") == "dual_vco"
  expect respelled("Mixer B", "mixer b") == "Ring Mod"
}

test "a number takes its neighbor's case" {
  expect respelled("Juno 60", "juno 60") == "Ring Mod"
  expect respelled("JUNO_60", "juno 60") == "RING_MOD"
  expect respelled("808-kick", "808 kick") == "ring-mod"
}

test "the old name's own punctuation isn't a style" {
  expect respelled("Sample & Hold", "Sample & Hold") == "Ring Mod"
}

test "letters outside ASCII change case too" {
  expect respelled("WAVE_folder", to: "écho über") == "ÉCHO_über"
  expect respelled("Écho", "écho", "über") == "Über"
}
