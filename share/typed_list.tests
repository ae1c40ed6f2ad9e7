import ./characters { Piece, text_of }

fn typed(list: Str) -> Text { characters.in_order(read(list)).map(c => "{c}").join("") }

expect typed("cab\n b ŋŊ") == "abcŊŋ"
expect typed("  ") == ""
expect typed("e\u{301} \u{300}") == "é\u{300}"

test "a hyphen makes a run only between two letters or digits that are alike" {
  expect typed("a-e X-Z 7-9") == "789XYZabcde"
  expect typed("Õ-Ù") == "ÕÖØÙ"
  expect typed("+-=") == "+-="
  expect typed("A-z") == "-Az"
  expect typed("z-a") == "-az"
  expect typed("a-я") == "-aя"
}

test "codes and their ranges" {
  expect typed("U+014B u+301") == "ŋ\u{301}"
  expect typed(each("U+0430-0432", "U+0430-U+0432")) == "абв"
  expect typed("U+0-21 U+A0") == "!"
  expect typed("U+03A1-03A3") == "ΡΣ"
}

test "a mistyped code is refused, and isn't taken for the characters that spell it" {
  word =
    each("U+", "U+014B,", "U+XYZ", "U+D800", "U+110000", "U+42-41", "U+41-", "U+FFFFFFFFFFFFFFFFF")
  expect read("a {word}") fails e and e.message.starts_with("“{word}” isn’t a code")
}

expect read("U+0-10FFFF") fails e and e.message == "A font can have up to 65,535 characters."

expect write(['a', '-', '\u{301}', '\u{200d}', '\u{2126}']) == "a - U+0301 U+200D U+2126"

test "a list that's written reads back" (drawn: List<Char>) {
  listed = drawn.filter(c => not c.is_space())
  expect read(write(listed)).same_as(Set.of(listed))
}

test "a list of plain characters gives just those, or is refused" (words: List<List<Piece>>) {
  listed = read(words.map(word => text_of(word)).join(" ")) catch _ { return }
  expect listed.same_as(Set.of(words.flat_map(word => word.map(it => it.character))))
}
