import ./characters { Piece, text_of }

fn typed(list: Str) -> Text { characters.in_order(read(list)).map(c => "{c}").join("") }

expect typed("cab\n b ŋŊ") == "abcŊŋ"
expect typed("  ") == ""
expect typed("\u{feff}a-c") == "abc" and typed("U+FEFF") == "\u{feff}"
expect typed("é \u{300}") == "é\u{300}"

test "a hyphen makes a run only between two letters or digits that are alike" {
  expect typed("a-e X-Z 7-9") == "789XYZabcde"
  expect typed("Õ-Ù") == "ÕÖØÙ"
  expect typed("+-=") == "+-="
}

test "a comma straight after a run or a code acts as a space, and any other is a character" {
  expect typed(each("A-Z, a-z, 0-9", "A-Z,a-z,0-9"))
    == "0123456789ABCDEFGHIJKLMNOPQRSTUVWXYZabcdefghijklmnopqrstuvwxyz"
  expect typed("U+0041, U+0042") == "AB"
  expect typed(each("a-c , .", "a-c,,.")) == ",.abc"
  expect typed("ŋ,Ŋ") == ",Ŋŋ"
  expect typed("ŋ,a-c") == ",-acŋ"
}

test "a run may have an en dash" { expect typed("a–z") == "abcdefghijklmnopqrstuvwxyz" }

test "a word that only looks like a run is refused" {
  word = each("A-z", "z-a", "À-ÿ", "А-я", "a-я", "a-a", "0-z", "A–z")
  expect read(each(word, "0-9, {word}, ŋ", "0-9,{word},ŋ")) fails e
    and e.message
      == "“{word}” isn’t a run. Use a range of codes such as U+0400-045F, or put spaces around the dash."
}

expect typed("A - z") == "-Az"
expect typed("A-Za-z") == "-AZaz"

test "codes and their ranges" {
  expect typed("U+014B u+301") == "ŋ\u{301}"
  expect typed(each("U+0430-0432", "U+0430-U+0432")) == "абв"
  expect typed("U+0-21 U+A0") == "!"
  expect typed("U+03A1-03A3") == "ΡΣ"
}

test "a mistyped code is refused, and isn't taken for the characters that spell it" {
  word =
    each("U+", "U+014B;", "U+XYZ", "U+D800", "U+110000", "U+42-41", "U+41-", "U+FFFFFFFFFFFFFFFFF")
  expect read("a {word}") fails e and e.message.starts_with("“{word}” isn’t a code")
}

expect read("U+0-10FFFF") fails e and e.message == "A font can have up to 65,535 characters."

expect write(['a', '-', '\u{301}', '\u{200d}', '\u{2126}']) == "a - U+0301 U+200D U+2126"

test "a list that's written reads back" (drawn: List<Char>) {
  listed = drawn.filter(c => not c.is_space())
  expect read(write(listed)).same_as(Set.of(listed))
}

test "every character that a font can have reads back from a written list" {
  set_time_limit(2m)
  all = between('\u{0}', '\u{10ffff}').filter(c => not c.is_space())
  for listed in all.chunks(max_characters) { expect read(write(listed)).keys() == listed }
}

test "a list of plain characters gives just those, or is refused" (words: List<List<Piece>>) {
  listed = read(words.map(word => text_of(word)).join(" ")) catch _ { return }
  expect listed.same_as(Set.of(words.flat_map(word => word.map(it => it.character))))
}

fn joining(first: Char, second: Char) -> Text {
  "{characters.code_of(first)} and {characters.code_of(second)} would join."
}

test "the first pair that would join is named" {
  (list, first, second) = each(
    ("e\u{301} \u{300}", 'e', '\u{301}'),
    ("a-c q\u{301}o\u{308}z\u{301} e\u{301}", 'o', '\u{308}'),
    ("xa\u{332}\u{301}", 'a', '\u{301}'),
    ("\u{e9}\u{323}", '\u{e9}', '\u{323}'),
    ("\u{1100}\u{1161}\u{11a8}", '\u{1100}', '\u{1161}'),
    ("e\u{301}-\u{eb}", 'e', '\u{301}'),
  )
  expect read(list) fails e and e.message.starts_with(joining(first, second))
}

test "accents that join to nothing are fine, in any order" {
  expect typed("q\u{301}\u{323}") == "q\u{301}\u{323}"
  expect typed("e\u{305}\u{301}") == "e\u{301}\u{305}"
  expect typed("\u{2126}\u{301}e\u{341}") == "e\u{301}\u{341}\u{2126}"
}

// This tries every stretch, in the order of their ends and with the shortest first.
fn first_to_join(word: [Char]) -> (Char, Char)? {
  for last in 0..word.size {
    for first in reverse 0..last {
      stretch = word[first..last + 1]
      if characters.composed(Text.from_chars(stretch)).chars.list().sorted() != stretch.sorted() {
        return (word[first], word[last])
      }
    }
  }

  none
}

test "a word is refused just when some of it would join" (word: List<Piece>) {
  if first_to_join(word.map(it => it.character)) is some((first, second)) {
    expect read(text_of(word)) fails e and e.message.starts_with(joining(first, second))
  } else {
    expect read(text_of(word)) succeeds
  }
}

// ## Lists that are put together from parts whose meaning is known

table Entry  | text: Str       | gives: Str | takes_comma: Bool {
  letters    | "a-c"           | "abc"      | true
  capitals   | "Õ–Ù"           | "ÕÖØÙ"     | true
  digits     | "7-9"           | "789"      | true
  greek      | "α–γ"           | "αβγ"      | true
  code       | "U+014B"        | "ŋ"        | true
  comma_code | "u+2c"          | ","        | true
  codes      | "U+0430-U+0432" | "абв"      | true
  plain      | "xø"            | "xø"       | false
  signs      | "+-="           | "+-="      | false
  half_run   | "q–!"           | "q–!"      | false
  long_word  | "on-it"         | "on-it"    | false
  lone_comma | ","             | ","        | false
}

table Gap     | text: Str {
  space       | " "
  line        | "\n"
  comma       | ","
  comma_space | ", "
}

// Gives the list, which ends in a gap, and the characters that it means.
fn list_of(entries: [(Entry, Gap)]) -> (Text, Set<Char>) {
  var list = "", meant = ""
  for (entry, gap) in entries {
    list.add(entry.text + gap.text)
    meant.add(entry.gives)
    if gap.text.has(',') and not entry.takes_comma {
      list.add(" ")
      meant.add(",")
    }
  }

  (list, Set.of(meant.chars.list()))
}

test "a list gives what its parts mean, whatever is between them" (entries: List<(Entry, Gap)>) {
  (list, meant) = list_of(entries)
  expect read(list).same_as(meant)
}

table End | character: Char {
  seven   | '7'
  capital | 'Q'
  early   | 'b'
  late    | 'y'
  greek   | 'γ'
}

test "two letters or digits around a dash are a run or a mistake, and never give the dash" (
  before: List<(Entry, Gap)>,
  from: End,
  to: End,
  gap: Gap,
) {
  (start, meant) = list_of(before)
  word = "{from.character}{each('-', '–')}{to.character}"
  list = "{start}{word}{gap.text}7-9"
  if (from, to) == (:early, :late) {
    expect read(list).same_as(meant.union(Set.of("bcdefghijklmnopqrstuvwxy789".chars.list())))
  } else {
    expect read(list) fails e and e.message.starts_with("“{word}” isn’t a run.")
  }
}
