// Whether a character can be seen. That's three questions, and none is the opposite of another.
// - `counts_as_writing`: a title, a reason, a version or a name needs one that does.
// - `needs_label`: the page draws it as a label, since it would be a blank in a list.
// - `needs_code`: a copied list or a mail gives just its code. Plain text has no dotted circle or
//   tooltip to tell it by, so this takes in more than a label does.
//
//                                        counts_as_writing   needs_label   needs_code
//   A letter or a sign, such as ŋ        yes                 no            no
//   A twin, such as the ohm sign         yes                 no            yes
//   A loose accent                       no                  no            yes
//   A private or unassigned code         no                  no            yes
//   A joiner, a control or the like      no                  yes           yes
//   A blank symbol                       no                  yes           yes
//   A blank placeholder                  yes                 yes           yes
//
// Unicode calls the last two kinds symbols or letters, though they have no ink, so they're listed
// by hand. The blank symbols are the blank braille cell and the null notehead. The placeholders are
// the one for an object, and two blanks for hieroglyphs. Those three still count as writing, since
// a title or a name that's just one of them may have been saved, and has to go on being read.
import unicode
import ./characters

// Saved types test this, so any edit to it is a change to them (stet doc SCHEMAS).
pub fn counts_as_writing(character: Char) -> Bool {
  unicode.is_printable(character)
    and not character.is_space()
    and not unicode.is_default_ignorable(character)
    and unicode.mark_category(character) is none
    and character is not '\u{2800}' | '\u{1d159}'  // the blank symbols
}

pub fn needs_label(character: Char) -> Bool {
  unicode.is_default_ignorable(character)
    or unicode.category(character) is :control | :format
    or character is '\u{2800}' | '\u{1d159}'                // the blank symbols
    or character is '\u{fffc}' | '\u{13441}' | '\u{13442}'  // the blank placeholders
}

pub fn needs_code(character: Char) -> Bool {
  not unicode.is_printable(character)
    or needs_label(character)
    or unicode.mark_category(character) is not none
    or characters.is_twin(character)
}
