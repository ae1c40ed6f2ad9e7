// Designers add fonts and describe them.
import calls
import unicode
import server/backend { After, Staff, Tx }
import ./access
import ./font { Font }
import ./ids
import ./state { State }

pub type FontDetails = font.FontDetails

// Returns the new font's id.
export mutation add(_: Staff, details: FontDetails) -> After<NewFont, Text> {
  After(NewFont { id: ids.random(), details })
}

data NewFont { id: Text, details: FontDetails }

NewFont is backend.Change {
  fn save(self, designer: Staff, edit db: State, edit _tx: Tx) -> Text {
    check_name_is_free(db, designer, @id, @details.name)
    db.fonts.insert(@id, Font { details: @details })
    @id
  }
}

fn check_name_is_free(db: State, designer: Staff, id: Str, name: Str) {
  for (other_id, other) in access.all_fonts(db, designer) {
    if other_id != id and unicode.name_key(other.details.name) == unicode.name_key(name) {
      fail calls.invalid("There's already a font called {other.details.name}.", field: "name")
    }
  }
}
