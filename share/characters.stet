// What counts as a character. The server decides by this, and the page previews by it.
import unicode

// Returns the distinct characters that a font needs in order to set `text`, in Unicode's order.
pub fn needed_for(text: Str) -> List<Char> {
  claim every c: Char {
    result.has(c) == (composed_spec(text).has(c) and not c.is_space())
  }

  claim is_in_order(result)

  in_order(Set.of(composed(text).chars.list().filter(c => not c.is_space())))
}

// Returns those that the font lacks. A saved request and its preview both get their list here.
pub fn missing_for(text: Str, is_released: fn(Char) -> Bool) -> List<Char> {
  claim every c: Char {
    result.has(c) == (composed_spec(text).has(c) and not c.is_space() and not is_released(c))
  }

  claim is_in_order(result)

  needed_for(text).filter(character => not is_released(character))
}

// Some keyboards send é as one character, and others as an e and an accent. This makes them agree,
// but keeps each twin as it was typed.
pub fn composed(text: Str) -> Text {
  claim result.chars.list() == composed_spec(text)

  // Most text needs nothing done, and this is several times as quick as looking for twins.
  if unicode.nfc(text) == text { return text }
  Text.from_chars(composed_between_twins(text.chars.list()))
}

fn composed_between_twins(typed: [Char]) -> List<Char> {
  claim result == between_twins_spec(typed)

  var done = List<Char>(), start = 0
  for at, character in typed {
    invariant 0 <= start <= at and every i in start..at { not is_twin_spec(typed[i]) }
    invariant start == 0 or is_twin_spec(typed[start - 1])
    invariant done
      == if start == 0 { [] } else { between_twins_spec(typed[..start - 1]) + [typed[start - 1]] }

    if is_twin(character) {
      done.extend(nfc(typed[start..at]))
      done.push(character)
      start = at + 1
    }
  }

  done + nfc(typed[start..])
}

fn nfc(stretch: [Char]) -> List<Char> { unicode.nfc(Text.from_chars(stretch)).chars.list() }

// NFC would replace a twin even by itself, as it does the ohm sign with the Greek Ω. But a font can
// have either without the other.
pub fn is_twin(character: Char) -> Bool {
  alone = "{character}"
  unicode.nfc(alone) != alone
}

// The same letter in the other case, if each turns into the other. So ς has none, since its capital
// turns into σ.
pub fn partner_of(character: Char) -> Char? {
  (upper, lower) = (unicode.upper_char(character), unicode.lower_char(character))
  if upper != character and unicode.lower_char(upper) == character { return upper }
  if lower != character and unicode.upper_char(lower) == character { return lower }
  none
}

pub fn in_order(characters: Set<Char>) -> List<Char> {
  claim every c: Char { result.has(c) == characters.has(c) }
  claim is_in_order(result)

  characters.keys().sorted()
}

// The name that's used in font tools, such as U+014B.
pub fn code_of(character: Char) -> Text { "U+{Int(character).hex(4).upper_ascii()}" }

// ## What the claims mean

// They're in Unicode's order, and none is listed twice.
pub spec fn is_in_order(listed: [Char]) -> Bool {
  every j in 0..listed.size {
    every i in 0..j { listed[i] < listed[j] }
  }
}

// Text that NFC wouldn't change stays as it is. Otherwise each twin does, and NFC is applied to the
// text between them.
pub spec fn composed_spec(text: Str) -> List<Char> {
  if unicode.nfc(text) == text { text.chars.list() } else { between_twins_spec(text.chars.list()) }
}

pub spec fn is_twin_spec(character: Char) -> Bool { unicode.nfc("{character}") != "{character}" }

spec fn between_twins_spec(text: [Char]) -> List<Char> {
  decreases text.size
  claim every c in text {
    if is_twin_spec(c) { result.has(c) }
  }

  at = text.find_last_where(is_twin_spec) else return nfc_spec(text)
  between_twins_spec(text[..at]) + [text[at]] + nfc_spec(text[at + 1..])
}

spec fn nfc_spec(text: [Char]) -> List<Char> { unicode.nfc(Text.from_chars(text)).chars.list() }
