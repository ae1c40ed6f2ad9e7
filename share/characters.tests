fn needed(text: Str) -> Text { needed_for(text).map(c => "{c}").join("") }

test "each character counts once, and capitals count separately" {
  expect needed("Ŋaŋa, ŋaA") == ",AaŊŋ"
}

test "white space of every kind is ignored" {
  expect needed(" a\tb\r\nc\u{a0}d\u{2009}e\u{3000}f\u{2028}") == "abcdef"
  expect needed(each("", " \n")) == ""
}

test "an accented letter is the same however it was typed" { expect needed("e\u{301}é") == "é" }

test "an accent that has no composed form is a character of its own" {
  expect needed("e\u{323}\u{301}") == "\u{301}ẹ"
}

test "invisible characters and emoji count" {
  expect needed("😀\u{200c}\u{ad}") == "\u{ad}\u{200c}😀"
}

expect code_of('ŋ') == "U+014B"
expect code_of('😀') == "U+1F600"
