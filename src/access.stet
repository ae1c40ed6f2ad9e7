// Who may see and do what. Queries and mutations get their rows from these functions, and don't
// test the user themselves. Only a designer's call comes with a `Staff`.
import calls
import unicode
import server/backend { Staff }
import server/private_rows
import ./font { Font }
import ./state { State }

// Returns every font with its id, in the order of their names.
pub fn all_fonts(db: State, _designer: Staff) -> List<(Text, Font)> {
  db.fonts.all().to_list().sorted_by(((_, font)) => unicode.name_key(font.details.name))
}

pub fn font_to_work_on(db: State, _designer: Staff, id: Str) -> Font {
  db.fonts.get(id) else fail calls.not_found("There’s no such font.")
}

// The characters that are gathered for a font's next release.
pub fn unreleased(db: State, _designer: Staff, font_id: Str) -> Set<Char> {
  stored = db.unreleased.get(font_id) else return Set()
  stored.read(private_rows.read_as(state.foundry)) else panic("the foundry owns all of these rows")
}
