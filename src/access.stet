// Who may see and do what. Queries and mutations get their rows from these functions, and don't
// test the user themselves. Only a designer's call comes with a `Staff`.
import calls
import unicode
import server/backend { Staff, User }
import server/private_rows
import ./font { Font }
import ./roles { Role }
import ./state { State }

pub fn is_designer(user: User) -> Bool { user.role >= Role.designer.rank() }

// ## Fonts

const no_such_font = "There’s no such font."

// Returns every font with its id, in the order of their names.
fn fonts_by_name(db: State) -> List<(Text, Font)> {
  db.fonts.all().to_list().sorted_by(((_, font)) => unicode.name_key(font.details.name))
}

pub fn all_fonts(db: State, _designer: Staff) -> List<(Text, Font)> { fonts_by_name(db) }

pub fn published_fonts(db: State) -> List<(Text, Font)> {
  fonts_by_name(db).filter(((_, font)) => font.is_published())
}

// Until its first release, a font is as unknown to a customer as one that doesn't exist.
pub fn font_to_see(db: State, user: User, id: Str) -> Font {
  if db.fonts.get(id) is some(font) and (font.is_published() or is_designer(user)) { return font }
  fail calls.not_found(no_such_font)
}

pub fn font_to_work_on(db: State, _designer: Staff, id: Str) -> Font {
  db.fonts.get(id) else fail calls.not_found(no_such_font)
}

// The characters that are gathered for a font's next release.
pub fn unreleased(db: State, _designer: Staff, font_id: Str) -> Set<Char> {
  stored = db.unreleased.get(font_id) else return Set()
  stored.read(private_rows.read_as(state.foundry)) else panic("the foundry owns all of these rows")
}
