// How a character is drawn and described. Many look alike, such as a Latin a and a Cyrillic а, and
// some can't be seen at all.
import unicode
import ../../share/visibility { needs_label }

// An accent is drawn on a dotted circle, and an invisible character as a label.
pub fn face(character: Char) -> Text {
  if needs_label(character) {
    return label(character) else Int(character).hex(4).upper_ascii()
  }

  if unicode.mark_category(character) is none { "{character}" } else { "◌{character}" }
}

table label(character: Char) -> Str? {
  '\u{ad}'   => "SHY"
  '\u{200b}' => "ZWSP"
  '\u{200c}' => "ZWNJ"
  '\u{200d}' => "ZWJ"
  '\u{200e}' => "LRM"
  '\u{200f}' => "RLM"
  '\u{2060}' => "WJ"
  '\u{fe0f}' => "VS16"
  '\u{feff}' => "BOM"
  else       => none
}

// Gives words such as "Cyrillic capital letter".
pub fn describe(character: Char) -> Text {
  if needs_label(character) { return "Invisible character" }
  noun = kind_of(character).noun
  if script_of(character) is some(script) { "{script} {noun}" } else { capitalized(noun) }
}

// The heading that a character goes under in a font's list.
pub fn group_of(character: Char) -> Text { script_of(character) else kind_of(character).group }

table Kind       | noun: Str           | group: Str {
  capital_letter | "capital letter"    | "Other letters"
  small_letter   | "small letter"      | "Other letters"
  letter         | "letter"            | "Other letters"
  mark           | "combining mark"    | "Combining marks"
  figure         | "figure"            | "Figures"
  punctuation    | "punctuation"       | "Punctuation"
  currency       | "currency sign"     | "Symbols"
  math           | "mathematical sign" | "Symbols"
  symbol         | "symbol"            | "Symbols"
  other          | "special character" | "Others"
}

fn kind_of(character: Char) -> Kind {
  match unicode.category(character) {
    :uppercase_letter | :titlecase_letter => :capital_letter
    :lowercase_letter => :small_letter
    :modifier_letter | :other_letter => :letter
    :nonspacing_mark | :spacing_mark | :enclosing_mark => :mark
    :decimal_number | :letter_number | :other_number => :figure
    :currency_symbol => :currency
    :math_symbol => :math
    :modifier_symbol | :other_symbol => :symbol
    else => if unicode.is_punctuation_or_symbol(character) { :punctuation } else { :other }
  }
}

fn script_of(character: Char) -> Text? {
  script = unicode.script(character)
  if script is :common | :inherited | :unknown { return none }
  script.name.split('_').list().map(capitalized).join(" ")
}

fn capitalized(ascii: Str) -> Text { "{ascii[..1].upper_ascii()}{ascii[1..]}" }
