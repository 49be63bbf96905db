fn fate_by(typed: Str, path: Str) -> Fate {
  fate([parse(typed) else panic("the pattern is well formed")], path)
}

expect parse(each("", "/", "//", "/build")) is none

test "a pattern with no slash but at its end fits a name at any depth" {
  typed = each("build", "build/", "b*d", "*build*", "**d")
  expect fate_by(typed, each("build", "src/build", "a/b/build")) == :skipped
  expect fate_by(typed, each("build/a", "src/build/build")) == :inside_skipped
  expect fate_by(typed, each("BUILD", "bui/l", "src")) == :taken
}

test "any other pattern fits a whole path" {
  expect fate_by(each("./out", "./out/", "./*"), "out") == :skipped
  expect fate_by("./out", "src/out") == :taken
  expect fate_by(each("doc/*.pdf", "./doc/*.pdf", "*/*"), "doc/a.pdf") == :skipped
  expect fate_by("doc/**.pdf", each("doc", "doc/sub/b.pdf", "src/doc/c.pdf")) == :taken
}

test "a star may stand for nothing, for a dot or for any other character" {
  expect fate_by("*.o", each(".o", ".a.o", "a.o.o", "é\n*.o")) == :skipped
  expect fate_by("*.o", each("a.or", "a.O", "ao")) == :taken
  expect fate_by("a*a", "a") == :taken
}

test "every other character stands for itself" {
  (typed, other) = each(("v?", "v1"), ("[ch]", "c"), (`\a`, "a"), ("\{a,b}", "a"), ("a ", "a"))
  expect fate_by(typed, typed) == :skipped and fate_by(typed, other) == :taken
}

test "a pattern isn't tidied as a path would be" {
  typed = each("build//", "././build", ".//build", ".", "./", ".//", "../old/build")
  expect fate_by(typed, each("build", "build/a")) == :taken
}

expect fate_by("{"*a".repeat(100)}b", "a".repeat(255)) == :taken
