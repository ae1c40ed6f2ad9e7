fn needed(text: Str) -> Text { needed_for(text).map(c => "{c}").join("") }

test "each character counts once, and capitals count separately" {
  expect needed("Ŋaŋa, ŋaA") == ",AaŊŋ"
}

test "white space of every kind is ignored" {
  expect needed(" a\tb\r\nc\u{a0}d\u{2009}e\u{3000}f\u{2028}") == "abcdef"
  expect needed(each("", " \n")) == ""
}

// This is Unicode's White_Space property.
pub const white_space =
  "\t\n\u{b}\u{c}\r \u{85}\u{a0}\u{1680}\u{2000}\u{2001}\u{2002}\u{2003}\u{2004}"
    + "\u{2005}\u{2006}\u{2007}\u{2008}\u{2009}\u{200a}\u{2028}\u{2029}\u{202f}\u{205f}\u{3000}"

// The claims about what's missing use `is_space` too, so they wouldn't notice if it were wrong.
test "white space is all that's ignored" {
  var ignored = ""
  for code in 0..=0x10ffff {
    if Char.of(u32(code)) is some(character) and character.is_space() {
      ignored.push_char(character)
    }
  }

  expect ignored == white_space and needed(white_space) == ""
}

test "an accented letter is the same however it was typed" { expect needed("e\u{301}é") == "é" }

test "an accent that has no composed form is a character of its own" {
  expect needed("e\u{323}\u{301}") == "\u{301}ẹ"
}

test "each character by itself needs just itself" {
  for code in 0..=0x10ffff {
    if Char.of(u32(code)) is some(character) and not character.is_space() {
      expect needed_for("{character}") == [character]
    }
  }
}

// Between them, these can be joined, put in another order, swapped for a lookalike and split in
// two.
pub table Piece | character: Char | is_twin: Bool {
  e             | 'e'             | false
  e_acute       | '\u{e9}'        | false
  acute         | '\u{301}'       | false
  overline      | '\u{305}'       | false
  dot_below     | '\u{323}'       | false
  low_line      | '\u{332}'       | false
  acute_tone    | '\u{341}'       | true
  omega         | '\u{3a9}'       | false
  qa            | '\u{958}'       | true
  hangul_k      | '\u{1100}'      | false
  hangul_a      | '\u{1161}'      | false
  hangul_end    | '\u{11a8}'      | false
  ohm           | '\u{2126}'      | true
  variant       | '\u{fa19}'      | true
}

pub fn text_of(pieces: [Piece]) -> Text { Text.from_chars(pieces.map(it => it.character)) }

test "text with no twin is composed as Unicode says" (pieces: List<Piece>) {
  text = text_of(pieces.filter(it => not it.is_twin))
  expect composed(text) == unicode.nfc(text)
}

test "a twin stays as it is, and nothing joins to it or across it" (
  before: List<Piece>,
  after: List<Piece>,
) {
  for twin in Piece.all.filter(it => it.is_twin) {
    expect composed(text_of(before + [twin] + after))
      == "{composed(text_of(before))}{twin.character}{composed(text_of(after))}"
  }
}

test "invisible characters and emoji count" {
  expect needed("😀\u{200c}\u{ad}") == "\u{ad}\u{200c}😀"
}

expect code_of('ŋ') == "U+014B"
expect code_of('😀') == "U+1F600"

test "two characters are partners only if each turns into the other" {
  for pair in ["éÉ", "iI", "ÿŸ", "σΣ", "ω\u{3a9}", "ǆǄ", "ᾀᾈ", "აᲐ", "𐐨𐐀"] {
    [small, capital] = pair.chars.list() else panic("it's a pair")
    expect partner_of(small) == capital and partner_of(capital) == small
  }

  for single in "ßẞıİςſµǅ7\u{2126}\u{212a}\u{345}".chars { expect partner_of(single) is none }
}

// The planner relies on this.
test "every partner's partner is the character itself" {
  for code in 0..=0x10ffff {
    character = Char.of(u32(code)) else continue
    if partner_of(character) is some(partner) { expect partner_of(partner) == character }
  }
}
