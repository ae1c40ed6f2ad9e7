expect ['ŋ', '\u{301}', '\u{200c}', '\u{7}'].map(face) == ["ŋ", "◌\u{301}", "ZWNJ", "0007"]
expect describe('a') == "Latin small letter" and describe('а') == "Cyrillic small letter"
expect describe('ᐃ') == "Canadian Aboriginal letter"
expect describe('₹') == "Currency sign" and describe('\u{ad}') == "Invisible character"

expect ['Ω', '7', '!', '\u{301}'].map(group_of)
  == ["Greek", "Figures", "Punctuation", "Combining marks"]
