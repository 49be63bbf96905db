fn name(typed: Str) -> Name { parse(typed) else panic("a test's name has a letter") }

fn fit(typed: Str, text: Str) -> Fit? {
  spelling = try name(typed).spelling_at(text, 0)
  if spelling.span.end == text.size { spelling.fit } else { none }
}

test "a name can be given in any spelling" {
  typed = each("Wave Folder", "wave-folder", "WaveFolder", " WAVE_FOLDER+")
  expect name(typed).words.map(word => word.letters) == ["wave".char_list(), "folder".char_list()]
  expect parse(each("", " - ")) is none
}

test "the usual separators and any case fit exactly" {
  expect fit("Wave Folder", each("wavefolder", "WAVE_FOLDER", "Wave folder", "wave%20folder"))
    == :exact
  expect fit("Größe", "GRÖẞE") == :exact
  expect fit("Sample & Hold", each("sample & hold", "sample-hold")) == :exact
}

test "other separators fit less well" {
  expect fit("Wave Folder", "wave.folder") == :likely
  expect fit("Wave Folder", each("wave/folder", "Wave\n// Folder", "wave - folder")) == :doubtful
  expect fit("Wave Folder", each("wave, folder", "wave fold", "waves folder")) is none
}

test "a name that was given as one word is found with a separator in it" {
  expect fit("wavefolder", "Wave Folder") == :likely
  expect fit("TB303", "tb-303") == :likely
  expect fit("Anode", "a node") == :doubtful
}

test "a spelling is cut at the name's words, at separators and at capitals" {
  spelling = name("big wavefolder").spelling_at("a big_WaveFolder", 2) else panic("it's there")
  expect spelling.pieces.map(piece => "{piece.separator}{piece.text}") == ["big", "_Wave", "Folder"]
}

test "every character folds as Unicode says" {
  for code in 0..0x11_0000 {
    if Char.of(u32(code)) is some(char) { expect fold(char) == unicode.fold_char(char) }
  }
}
