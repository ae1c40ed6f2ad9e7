// What counts as a character. The server decides by this, and the page previews by it.
import unicode

// Returns the distinct characters that a font needs in order to set `text`, in Unicode's order.
pub fn needed_for(text: Str) -> List<Char> {
  claim every c: Char {
    result.has(c) == (composed(text).has(c) and not c.is_space())
  }

  claim every i in 1..result.size { result[i - 1] < result[i] }

  in_order(Set.of(composed(text).filter(c => not c.is_space())))
}

// Returns those that the font lacks. A saved request and its preview both get their list here.
pub fn missing_for(text: Str, is_released: fn(Char) -> Bool) -> List<Char> {
  claim every c: Char {
    result.has(c) == (composed(text).has(c) and not c.is_space() and not is_released(c))
  }

  claim every i in 1..result.size { result[i - 1] < result[i] }

  needed = needed_for(text)
  prove every j in 0..needed.size {
    every i in 0..j { needed[i] < needed[j] }
  }

  needed.filter(character => not is_released(character))
}

// Some keyboards send é as one character, and others as an e and an accent. This makes them agree.
pub fn composed(text: Str) -> List<Char> { unicode.nfc(text).chars.list() }

pub fn in_order(characters: Set<Char>) -> List<Char> {
  claim every c: Char { result.has(c) == characters.has(c) }
  claim every i in 1..result.size { result[i - 1] < result[i] }

  characters.keys().sorted()
}

// Whether there's anything to read in it. An accent by itself doesn't count, and nor do the blank
// braille cell and the null notehead, which Unicode calls symbols though they have no ink.
pub fn is_legible(character: Char) -> Bool {
  unicode.is_printable(character)
    and not character.is_space()
    and not unicode.is_default_ignorable(character)
    and unicode.mark_category(character) is none
    and character is not '\u{2800}' | '\u{1d159}'
}

// The name that's used in font tools, such as U+014B.
pub fn code_of(character: Char) -> Text { "U+{Int(character).hex(4).upper_ascii()}" }
