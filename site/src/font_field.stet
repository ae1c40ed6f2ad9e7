// A new request's font, which a half-written request has to come back with.
//
// After Back or a reload, the page brings back only what was entered, and only into a field that
// starts as it did before. But the font that's offered is never entered, and another may be offered
// next time. So the select always starts blank, which stands for the font that's offered, and that
// font is entered for the customer once they begin to write.
import form_state
import ../../src/catalog { CatalogEntry }

pub type FontChoice { offered_id: Text, entered_id: Text = "" }

pub fn FontChoice.new(take offered_id: Text) -> FontChoice { FontChoice { offered_id } }

pub fn FontChoice.font_id(self) -> Str {
  if @is_entered() { @entered_id } else { @offered_id }
}

fn FontChoice.is_entered(self) -> Bool { not @entered_id.is_empty() }

// `has_begun` is whether anything has been written in the rest of the form.
pub view FontField(
  form_id: Str,
  fonts: List<CatalogEntry>,
  edit choice: FontChoice,
  has_begun: Bool,
) {
  task enter_offered_font {
    run while has_begun and not @choice.is_entered()

    await form_state.enter(form_id, "font", @choice.offered_id)
  }

  <label>
    "Font"
    <select name="font" value={edit @choice.entered_id}>
      for font in fonts { <option value={font.id}>{font.details.name}</option> }

      // The blank choice shows the offered font's name, and isn't in the list that drops down.
      if not @choice.is_entered()
          and fonts.first_where(it => it.id == @choice.offered_id) is some(offered) {
        <option value="" hidden>{offered.details.name}</option>
      }
    </select>
  </label>
}
