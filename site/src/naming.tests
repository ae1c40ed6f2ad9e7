import ../../share/characters
import ../../share/typed_list

expect ['ŋ', '\u{301}', '\u{200c}', '\u{7}'].map(face) == ["ŋ", "◌\u{301}", "ZWNJ", "0007"]
expect describe('a') == "Latin small letter" and describe('а') == "Cyrillic small letter"
expect describe('ᐃ') == "Canadian Aboriginal letter"
expect describe('₹') == "Currency sign" and describe('\u{ad}') == "Invisible character"

expect ['Ω', '7', '!', '\u{301}'].map(group_of)
  == ["Greek", "Figures", "Punctuation", "Combining marks"]

// Accents have ink, and so may a private or unassigned code. A title can't be just what's left. The
// three that are listed are a placeholder that browsers hide, and two blanks for hieroglyphs.
fn has_no_ink(character: Char) -> Bool {
  may_have_ink = unicode.mark_category(character) is not none
    or unicode.category(character) is :private_use | :unassigned
  unicode.is_default_ignorable(character)
    or not (visibility.counts_as_writing(character) or may_have_ink)
    or character is '\u{fffc}' | '\u{13441}' | '\u{13442}'
}

test "a character with no ink gets a label and is listed by its code, and no other gets a label" {
  set_time_limit(2m)
  for code in 0..=0x10ffff {
    character = Char.of(u32(code)) else continue
    if character.is_space() { continue }
    if has_no_ink(character) {
      expect face(character).chars.all(it => it is 'A'..='Z' | '0'..='9')
      expect typed_list.write([character]) == characters.code_of(character)
    } else {
      expect face(character).chars.has(character)
    }
  }
}
