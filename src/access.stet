// Who may see and do what. Queries and mutations get their rows from these functions, and don't
// test the user themselves. Only a designer's call comes with a `Staff`.
import calls
import server/backend { Staff, User }
import server/private_rows { Private }
import ./font { Font, key_of }
import ./request { Request }
import ./roles { Role }
import ./state { State }

pub fn is_designer(user: User) -> Bool { user.role >= Role.designer.rank() }

// ## Fonts

pub const no_such_font = "There’s no such font."

fn by_name(fonts: [(Text, Font)]) -> List<(Text, Font)> {
  fonts.sorted_by(((_, font)) => key_of(font.details.name))
}

// These two return each font with its id, in the order of their names.
pub fn all_fonts(db: State, _designer: Staff) -> List<(Text, Font)> {
  by_name(db.fonts.all().to_list())
}

pub fn published_fonts(db: State) -> List<(Text, Font)> {
  by_name(db.fonts.all().to_list().filter(row => row.1.is_published()))
}

// Until its first release, a font is as unknown to a customer as one that doesn't exist.
pub fn published_font(db: State, id: Str) -> Font {
  if db.fonts.get(id) is some(font) and font.is_published() { return font }
  fail calls.not_found(no_such_font)
}

pub fn font_to_see(db: State, user: User, id: Str) -> Font {
  if is_designer(user) and db.fonts.get(id) is some(font) { font } else { published_font(db, id) }
}

pub fn font_to_work_on(db: State, _designer: Staff, id: Str) -> Font {
  db.fonts.get(id) else fail calls.not_found(no_such_font)
}

// The characters that are gathered for a font's next release.
pub fn unreleased(db: State, _designer: Staff, font_id: Str) -> Set<Char> {
  claim every c: Char { result.has(c) == db.is_gathered(font_id, c) }

  stored = db.unreleased.get(font_id) else return Set()
  stored.read(private_rows.read_as(state.foundry)) else panic("the foundry owns all of these rows")
}

// ## Requests

const no_such_request = "There’s no such request. It may have been withdrawn."

pub data OwnedRequest { id: Text, customer_id: Text, request: Request }

pub spec fn is_opened(owned: OwnedRequest, id: Str, stored: Private<Request>) -> Bool {
  owned.id == id
    and owned.customer_id == stored.owner
    and identical(owned.request, state.inside(stored))
}

// This is the only way to look inside a saved request.
pub fn open_request(user: User, id: Str, stored: Private<Request>) -> OwnedRequest? {
  claim (result is not none) == (stored.owner == user.id or user.role >= Role.designer.rank())
  claim if result is some(owned) { is_opened(owned, id, stored) }

  reader = private_rows.read_as(if is_designer(user) { stored.owner } else { user.id })
  OwnedRequest { id, customer_id: stored.owner, request: try stored.read(reader) }
}

pub fn own_requests(db: State, user: User) -> List<OwnedRequest> {
  spec saved = db.requests.entries().filter(row => row.1.owner == user.id)
  claim result.size == saved.size
  claim every i, owned in result { is_opened(owned, saved[i].0, saved[i].1) }

  db.requests_by(user.id).filter_map(((id, stored)) => open_request(user, id, stored))
}

// Leaves out the requests of disabled accounts, so that designers can clear away a flood of them.
pub fn requests_for(db: State, designer: Staff, font_id: Str) -> List<OwnedRequest> {
  require designer.role >= Role.designer.rank()  // The server makes a Staff for nobody else.
  spec saved = db.counted_requests(font_id)
  claim result.size == saved.size
  claim every i, owned in result { is_opened(owned, saved[i].0, saved[i].1) }

  db.counted_ids(font_id).map(id => {
    stored = db.requests.get(id) else never
    open_request(User.of_staff(designer), id, stored) else never
  })
}

// These two reach the same requests as `requests_for`, but a customer at a time, so that a call
// needn't hold all of a flood.
pub fn customers_for(db: State, _designer: Staff, font_id: Str) -> Set<Text> {
  claim every id: Text {
    result.has(id) == (db.disabled.row(id) is none and not db.asked_by(id, font_id).is_empty())
  }

  owners = db.counted_ids(font_id).map(id => db.requests.get(id)?.owner else never)
  spec counted = db.counted_requests(font_id)
  prove every row in counted { identical(db.requests.row(row.0), some(row.1)) }
  prove every i, owner in owners { owner == counted[i].1.owner }
  prove every row in counted { owners.has(row.1.owner) }
  prove every row in counted { db.disabled.row(row.1.owner) is none }
  prove every row in counted { not db.asked_by(row.1.owner, font_id).is_empty() }
  Set.of(owners)
}

pub fn requests_from(db: State, designer: Staff, font_id: Str, customer_id: Str) -> List<Request> {
  require designer.role >= Role.designer.rank()
  claim identical(result, db.asked_by(customer_id, font_id))

  requests = db.requests_by(customer_id)
    .map(((id, stored)) => open_request(User.of_staff(designer), id, stored)?.request else never)
  spec saved = db.requests.entries().filter(row => row.1.owner == customer_id)
  prove every i, request in requests { identical(request, state.inside(saved[i].1)) }
  prove identical(requests, saved.map(row => state.inside(row.1)))
  requests.filter(request => request.font_id == font_id)
}

// Another customer's request gets the same answer as one that doesn't exist.
pub fn request_to_see(db: State, user: User, id: Str) -> OwnedRequest {
  stored = db.requests.get(id) else fail calls.not_found(no_such_request)
  open_request(user, id, stored) else fail calls.not_found(no_such_request)
}

pub fn request_to_change(db: State, user: User, id: Str) -> Request {
  owned = request_to_see(db, user, id)
  if owned.customer_id != user.id {
    fail calls.forbidden("Only the customer who made a request can change it.")
  }

  owned.request
}
