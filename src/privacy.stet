// Proves that what's gathered for a next release shows in nothing that a customer can read. Nothing
// calls this code. A new query that's open to customers needs a proof here too.
import server/backend { User }
import ./catalog
import ./requests
import ./state { State }

type Outcome<T, E> = replied(T) | refused(E)

// A refusal could give a secret away too, so it's compared like a reply.
fn outcome<T, E>(query: fn() -> T fails E) -> Outcome<T, E> {
  :replied(query() catch refusal { return :refused(refusal) })
}

pub fn unreleased_characters_change_no_reply(
  edit db: State,
  user: User,
  asked_id: Text,
  font_id: Text,
  unreleased: Set<Char>,
) -> ProofOnly<Bool> fails nothing {
  claim result

  before = (
    outcome(() => catalog.list(user, db)),
    outcome(() => catalog.one(user, db, asked_id)),
    outcome(() => requests.mine(user, db)),
    outcome(() => requests.one(user, db, asked_id)),
  )
  db.set_unreleased(font_id, unreleased)
  after = (
    outcome(() => catalog.list(user, db)),
    outcome(() => catalog.one(user, db, asked_id)),
    outcome(() => requests.mine(user, db)),
    outcome(() => requests.one(user, db, asked_id)),
  )
  proof_only(identical(before, after))
}
