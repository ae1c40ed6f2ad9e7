// Who may see and do what. Queries and mutations get their rows from these functions, and don't
// test the user themselves. Only a designer's call comes with a `Staff`.
import unicode
import server/backend { Staff }
import ./font { Font }
import ./state { State }

// Returns every font with its id, in the order of their names.
pub fn all_fonts(db: State, _designer: Staff) -> List<(Text, Font)> {
  db.fonts.all().to_list().sorted_by(((_, font)) => unicode.name_key(font.details.name))
}
