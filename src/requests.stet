// Customers ask for the characters that their text needs, and follow what comes of it.
import calls { Edit, Seen }
import unicode
import server/backend { After, Tx, User }
import server/private_rows { Private }
import ../share/characters
import ./access { OwnedRequest }
import ./account
import ./ids
import ./progress { Progress }
import ./request { Request }
import ./roles { Role }
import ./state { State }

pub type RequestDetails = request.RequestDetails

// Every request adds to the work of ranking, and anyone can join, so each customer has a limit.
const max_requests = 100

pub data ShownRequest {
  key id: Text,
  details: RequestDetails,
  font_id: Text,
  font_name: Text,
  customer: Text,
  is_mine: Bool,
  asked_at: Moment,
  progress: Progress,
}

// Gives the newest first.
export query mine(user: User, db: State) -> List<ShownRequest> {
  // It has each of the user's requests, and no other.
  spec saved = db.requests.entries().filter(row => row.1.owner == user.id)
  claim if every row in saved { db.is_published(state.inside(row.1).font_id) } { succeeds }
  claim if fails {
    fails calls.CallError(refusal) and identical(refusal, calls.not_found(access.no_such_font))
  }

  claim if succeeds {
    result.size == saved.size and every row in saved { result.any(it => it.id == row.0) }
  }

  claim if succeeds {
    every it in result { it.is_mine and is_shown(it, db, user) }
  }

  own = access.own_requests(db, user).sorted_by(it => it.request.asked_at).reversed()
  prove every owned in own {
    db.requests.row(owned.id) is some(stored)
      and stored.owner == user.id
      and access.is_opened(owned, owned.id, stored)
  }

  prove every owned in own {
    any row in saved { access.is_opened(owned, row.0, row.1) }
  }

  prove every row in saved { own.any(owned => owned.id == row.0) }
  own.map(it => shown(db, user, it))
}

export query one(user: User, db: State, id: Text) -> ShownRequest {
  claim if succeeds { result.id == id and is_shown(result, db, user) }
  claim succeeds
    == (db.requests.row(id) is some(stored)
      and (stored.owner == user.id or user.role >= Role.designer.rank())
      and db.is_published(state.inside(stored).font_id))

  shown(db, user, access.request_to_see(db, user, id))
}

// Whether it's the saved request, measured against its own font and that font's declines.
spec fn is_shown(shown: ShownRequest, db: State, user: User) -> Bool {
  stored = db.requests.row(shown.id) else return false
  saved = state.inside(stored)
  font = db.fonts.row(saved.font_id) else return false
  shown.details == saved.details
    and shown.font_id == saved.font_id
    and shown.is_mine == (stored.owner == user.id)
    and progress.is_progress(shown.progress, saved, font, db.declines_for(saved.font_id))
}

fn shown(db: State, user: User, owned: OwnedRequest) -> ShownRequest {
  claim succeeds == db.is_published(owned.request.font_id)
  claim if fails refusal { identical(refusal, calls.not_found(access.no_such_font)) }
  claim if succeeds {
    result.id == owned.id
      and if db.requests.row(owned.id) is some(stored)
          and access.is_opened(owned, owned.id, stored) {
            is_shown(result, db, user)
          }
  }

  font = access.published_font(db, owned.request.font_id)
  ShownRequest {
    id: owned.id,
    details: owned.request.details,
    font_id: owned.request.font_id,
    font_name: font.details.name,
    customer: account.name_of(db, owned.customer_id),
    is_mine: owned.customer_id == user.id,
    asked_at: owned.request.asked_at,
    progress: progress.of(owned.request, font, db.declines_for(owned.request.font_id)),
  }
}

// Returns the new request's id.
export mutation ask(_: User, font_id: Text, details: RequestDetails) -> After<NewRequest, Text> {
  claim succeeds and result.value.font_id == font_id and result.value.details == details

  After(NewRequest { id: ids.random(), font_id, details })
}

pub data NewRequest { id: Text, font_id: Text, details: RequestDetails }

pub NewRequest is backend.Change {
  fn save(self, user: User, edit db: State, edit tx: Tx) -> Text {
    claim succeeds
      == ((old db).is_published(@font_id)
        and (old db).requests.entries().count(row => row.1.owner == user.id) < 100
        and not is_repeated(old db, user, @id, @font_id, @details.text))

    claim if succeeds {
      result == @id
        and db.requests.differs_only_at((old db).requests, @id)
        and db.requests.row(@id) is some(stored)
        and stored.owner == user.id
        and db.fonts.row(@font_id) is some(font)
        and state.inside(stored) == Request {
          font_id: @font_id,
          details: @details,
          asked_at: tx.now,
          earlier_releases: font.releases.size,
        }
    }

    earlier_releases = access.published_font(db, @font_id).releases.size
    own = access.own_requests(db, user)
    if own.size >= max_requests {
      fail calls.invalid("You can keep {max_requests} requests. Withdraw one to make another.")
    }

    asked = Request { font_id: @font_id, details: @details, asked_at: tx.now, earlier_releases }
    check_not_repeated(own, @id, asked)
    db.requests.insert(@id, Private(user.id, asked))
    @id
  }
}

export mutation update(
  user: User,
  edit db: State,
  id: Text,
  change: Edit<RequestDetails>,
) -> RequestDetails {
  // Only the title and the text change, so it keeps its font and its progress.
  claim if succeeds {
    db.requests.differs_only_at((old db).requests, id)
      and (old db).requests.row(id) is some(earlier)
      and db.requests.row(id) is some(later)
      and state.inside(later) == Request { ..state.inside(earlier), details: result }
  }

  // What's saved is what the customer made of it.
  claim if succeeds and (old db).requests.row(id) is some(earlier) {
    change.over(state.inside(earlier).details) returns typed and typed == result
  }

  // Editing is no way around the rule against asking twice.
  claim if succeeds {
    (old db).requests.row(id) is some(earlier)
      and not is_repeated(old db, user, id, state.inside(earlier).font_id, result.text)
  }

  var edited = access.request_to_change(db, user, id)
  edited.details = change.over(edited.details)
  check_not_repeated(access.own_requests(db, user), id, edited)
  db.requests.put(id, Private(user.id, edited))
  edited.details
}

export mutation withdraw(user: User, edit db: State, id: Text, seen: Seen<RequestDetails>) {
  claim succeeds
    == ((old db).requests.row(id) is some(stored)
      and stored.owner == user.id
      and state.inside(stored).details == seen.value)
  claim if succeeds {
    db.requests.row(id) is none and db.requests.differs_only_at((old db).requests, id)
  }

  seen.check_unchanged(access.request_to_change(db, user, id).details)
  db.requests.remove(id)
}

// Asking twice would count twice in the ranking. This looks only at the user's own requests, so it
// tells them nothing about anyone else's.
fn check_not_repeated(own: [OwnedRequest], id: Str, asked: Request) {
  claim fails == any other in own {
    other.id != id and repeats(other.request, asked.font_id, asked.details.text)
  }

  composed = characters.composed(asked.details.text)
  words = unicode.words(composed)
  for other in own {
    Request { font_id, details, .. } = other.request
    if other.id == id or font_id != asked.font_id { continue }
    if unicode.words(characters.composed(details.text)) == words {
      fail calls.invalid("You’ve already asked for this text, in “{details.title}”.", field: "text")
    }
  }
}

spec fn is_repeated(db: State, user: User, id: Text, font_id: Text, text: Str) -> Bool {
  any row in db.requests.entries().filter(row => row.1.owner == user.id) {
    row.0 != id and repeats(state.inside(row.1), font_id, text)
  }
}

// It has the same words made of the same characters, as `progress.needs` counts those.
spec fn repeats(other: Request, font_id: Text, text: Str) -> Bool {
  other.font_id == font_id
    and unicode.words(characters.composed(other.details.text))
      == unicode.words(characters.composed(text))
}
