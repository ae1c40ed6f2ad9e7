// Designers add fonts, describe them, and delete those that were never published.
import calls { Edit, Seen }
import server/backend { After, Staff, Tx }
import ../share/characters
import ./access
import ./font { Font, key_of }
import ./ids
import ./state { State }

pub type FontDetails = font.FontDetails

// Returns the new font's id.
export mutation add(_: Staff, details: FontDetails) -> After<NewFont, Text> {
  After(NewFont { id: ids.random(), details })
}

pub data NewFont { id: Text, details: FontDetails }

pub NewFont is backend.Change {
  fn save(self, designer: Staff, edit db: State, edit _tx: Tx) -> Text {
    check_name_is_free(db, designer, @id, @details.name)
    db.fonts.insert(@id, Font { details: @details })
    @id
  }
}

export mutation update(
  designer: Staff,
  edit db: State,
  id: Text,
  change: Edit<FontDetails>,
) -> FontDetails {
  var saved = access.font_to_work_on(db, designer, id)
  saved.details = change.over(saved.details)
  check_name_is_free(db, designer, id, saved.details.name)
  db.fonts.put(id, saved)
  saved.details
}

// `seen` is the list for the font's first release, which goes with it.
export mutation delete(designer: Staff, edit db: State, id: Text, seen: Seen<List<Char>>) {
  claim if succeeds {
    db.fonts.row(id) is none and db.unreleased.row(id) is none and db.declines.row(id) is none
  }

  saved = access.font_to_work_on(db, designer, id)
  if saved.is_published() {
    fail calls.invalid("{saved.details.name} has been published, so it can’t be deleted.")
  }

  seen.check_unchanged(characters.in_order(access.unreleased(db, designer, id)))
  db.fonts.remove(id)
  db.unreleased.remove(id)
  db.declines.remove(id)
}

fn check_name_is_free(db: State, designer: Staff, id: Str, name: Str) {
  for (other_id, other) in access.all_fonts(db, designer) {
    if other_id != id and key_of(other.details.name) == key_of(name) {
      fail calls.invalid("There’s already a font called {other.details.name}.", field: "name")
    }
  }
}
