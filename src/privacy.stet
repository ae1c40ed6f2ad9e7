// Proves that nothing a customer is sent depends on unpublished work, or on anyone else's requests.
// Nothing calls this code. A new call that's open to customers needs a proof here too.
import calls { Edit, Seen }
import server/backend { Staff, Tx, User }
import ./access
import ./account
import ./catalog
import ./decline { Reason }
import ./declines { Decision }
import ./fonts { FontDetails, NewFont }
import ./planning { Budget, Step }
import ./plans
import ./releases
import ./requests { NewRequest, RequestDetails }
import ./roles { Role }
import ./state { State }

type Outcome<T, E> = replied(T) | refused(E)

// A refusal could give a secret away too, so it's compared like a reply.
fn outcome<T, E>(call: fn() -> T fails E) -> Outcome<T, E> {
  :replied(call() catch refusal { return :refused(refusal) })
}

// Whether the two have the same published fonts with the same declines, and the same name and
// requests for this customer. Everything else may differ.
pub spec fn look_alike(a: State, b: State, customer_id: Text) -> Bool {
  same_fonts = every id: Text {
    if a.is_published(id) or b.is_published(id) {
      identical(a.fonts.row(id), b.fonts.row(id))
        and identical(a.declines.row(id), b.declines.row(id))
    }
  }

  same_requests = every id: Text {
    if a.requests.row(id)?.owner == customer_id or b.requests.row(id)?.owner == customer_id {
      identical(a.requests.row(id), b.requests.row(id))
    }
  }

  same_fonts and same_requests and identical(a.names.row(customer_id), b.names.row(customer_id))
}

spec fn is_customer(user: User) -> Bool { user.role <= Role.customer.rank() }

// ## A customer can't tell two such states apart
// Each call gets the same reply or refusal in both. A mutation leaves them looking alike, so no
// series of calls can tell them apart either.

pub fn same_me(a: State, b: State, user: User) -> ProofOnly<Bool> fails nothing {
  proved require is_customer(user) and look_alike(a, b, user.id)
  claim result

  proof_only(identical(account.me(user, a), account.me(user, b)))
}

pub fn same_catalog(a: State, b: State, user: User) -> ProofOnly<Bool> fails nothing {
  proved require is_customer(user) and look_alike(a, b, user.id)
  claim result

  proof same_published_fonts(a, b, user.id)
  first = outcome(() => catalog.list(user, a))
  second = outcome(() => catalog.list(user, b))
  proof_only(identical(first, second))
}

pub fn same_font(a: State, b: State, user: User, id: Text) -> ProofOnly<Bool> fails nothing {
  proved require is_customer(user) and look_alike(a, b, user.id)
  claim result

  first = outcome(() => catalog.one(user, a, id))
  second = outcome(() => catalog.one(user, b, id))
  proof_only(identical(first, second))
}

pub fn same_request(a: State, b: State, user: User, id: Text) -> ProofOnly<Bool> fails nothing {
  proved require is_customer(user) and look_alike(a, b, user.id)
  claim result

  first = outcome(() => requests.one(user, a, id))
  second = outcome(() => requests.one(user, b, id))
  proof_only(identical(first, second))
}

pub fn same_requests(a: State, b: State, user: User) -> ProofOnly<Bool> fails nothing {
  proved require is_customer(user) and look_alike(a, b, user.id)
  claim result

  proof same_own_requests(a, b, user)
  first = outcome(() => requests.mine(user, a))
  second = outcome(() => requests.mine(user, b))
  proof_only(identical(first, second))
}

pub fn same_asking(
  edit a: State,
  edit b: State,
  user: User,
  edit tx: Tx,
  asked: NewRequest,
) -> ProofOnly<Bool> fails nothing {
  proved require is_customer(user) and look_alike(a, b, user.id)
  claim result

  proof same_own_requests(a, b, user)
  first = outcome(() => asked.save(user, edit a, edit tx))
  second = outcome(() => asked.save(user, edit b, edit tx))
  proof_only(identical(first, second) and look_alike(a, b, user.id))
}

pub fn same_editing(
  edit a: State,
  edit b: State,
  user: User,
  id: Text,
  change: Edit<RequestDetails>,
) -> ProofOnly<Bool> fails nothing {
  proved require is_customer(user) and look_alike(a, b, user.id)
  claim result

  proof same_own_requests(a, b, user)
  first = outcome(() => requests.update(user, edit a, id, change))
  second = outcome(() => requests.update(user, edit b, id, change))
  proof_only(identical(first, second) and look_alike(a, b, user.id))
}

pub fn same_withdrawing(
  edit a: State,
  edit b: State,
  user: User,
  id: Text,
  seen: Seen<RequestDetails>,
) -> ProofOnly<Bool> fails nothing {
  proved require is_customer(user) and look_alike(a, b, user.id)
  claim result

  first = outcome(() => requests.withdraw(user, edit a, id, seen))
  second = outcome(() => requests.withdraw(user, edit b, id, seen))
  proof_only(identical(first, second) and look_alike(a, b, user.id))
}

// This goes for a designer too, so they can check what customers are being shown.
pub fn unreleased_characters_change_no_reply(
  edit db: State,
  user: User,
  asked_id: Text,
  font_id: Text,
  unreleased: Set<Char>,
) -> ProofOnly<Bool> fails nothing {
  claim result

  before = (
    outcome(() => catalog.list(user, db)),
    outcome(() => catalog.one(user, db, asked_id)),
    outcome(() => requests.mine(user, db)),
    outcome(() => requests.one(user, db, asked_id)),
  )
  db.set_unreleased(font_id, unreleased)
  after = (
    outcome(() => catalog.list(user, db)),
    outcome(() => catalog.one(user, db, asked_id)),
    outcome(() => requests.mine(user, db)),
    outcome(() => requests.one(user, db, asked_id)),
  )
  proof_only(identical(before, after))
}

// ## Secret work leaves a state looking as it did
// Without these, a mutation could copy a secret into something that customers do see.

pub type CustomersCall =
  | ask(NewRequest)
  | update(id: Text, change: Edit<RequestDetails>)
  | withdraw(id: Text, seen: Seen<RequestDetails>)

pub fn others_requests_are_unseen(
  edit db: State,
  other: User,
  edit tx: Tx,
  call: CustomersCall,
  customer_id: Text,
) -> ProofOnly<Bool> fails nothing {
  proved require other.id != customer_id
  claim result

  match call {
    :ask(asked) => _ = outcome(() => asked.save(other, edit db, edit tx))
    :update(id, change) => _ = outcome(() => requests.update(other, edit db, id, change))
    :withdraw(id, seen) => _ = outcome(() => requests.withdraw(other, edit db, id, seen))
  }

  proof_only(look_alike(old db, db, customer_id))
}

pub fn gathering_is_unseen(
  edit db: State,
  designer: Staff,
  font_id: Text,
  list: Text,
  is_adding: Bool,
  customer_id: Text,
) -> ProofOnly<Bool> fails nothing {
  claim result

  if is_adding {
    _ = outcome(() => releases.add(designer, edit db, font_id, list))
  } else {
    _ = outcome(() => releases.take_out(designer, edit db, font_id, list))
  }

  proof_only(look_alike(old db, db, customer_id))
}

pub fn gathering_a_plan_is_unseen(
  edit db: State,
  designer: Staff,
  font_id: Text,
  budget: Budget,
  both_cases: Bool,
  seen: Seen<List<Step>>,
  customer_id: Text,
) -> ProofOnly<Bool> fails nothing {
  claim result

  _ = outcome(() => plans.gather(designer, edit db, font_id, budget, both_cases, seen))
  proof_only(look_alike(old db, db, customer_id))
}

pub type DesignersCall =
  | add(FontDetails)
  | update(Edit<FontDetails>)
  | delete(Seen<List<Char>>)
  | strike(list: Text)
  | decline(list: Text, reason: Reason)
  | reconsider(Seen<Decision>)

pub fn unpublished_fonts_are_unseen(
  edit db: State,
  designer: Staff,
  edit tx: Tx,
  id: Text,
  call: DesignersCall,
  customer_id: Text,
) -> ProofOnly<Bool> fails nothing {
  proved require not db.is_published(id)
  claim result

  match call {
    :add(details) => _ = outcome(() => NewFont { id, details }.save(designer, edit db, edit tx))
    :update(change) => _ = outcome(() => fonts.update(designer, edit db, id, change))
    :delete(seen) => _ = outcome(() => fonts.delete(designer, edit db, id, seen))
    :strike(list) => _ = outcome(() => releases.strike(designer, edit db, id, list))
    :decline(list, reason) =>
      _ = outcome(() => declines.add(designer, edit db, edit tx, id, list, reason))
    :reconsider(seen) => _ = outcome(() => declines.reconsider(designer, edit db, id, seen))
  }

  proof_only(look_alike(old db, db, customer_id))
}

// ## Lemmas

proof fn same_published_fonts(a: State, b: State, customer_id: Text) {
  require look_alike(a, b, customer_id)

  spec first = a.fonts.entries().filter(row => row.1.is_published())
  spec second = b.fonts.entries().filter(row => row.1.is_published())
  claim identical(first, second)

  prove every row in first { identical(b.fonts.row(row.0), some(row.1)) }
  prove every row in second { identical(a.fonts.row(row.0), some(row.1)) }
  prove every row in first {
    any it in second { identical(it, row) }
  }

  prove every row in second {
    any it in first { identical(it, row) }
  }

  same_members_sorted(first, second, (x, y) => x.0 < y.0)
}

proof fn same_own_rows(a: State, b: State, customer_id: Text) {
  require look_alike(a, b, customer_id)

  spec first = a.requests.entries().filter(row => row.1.owner == customer_id)
  spec second = b.requests.entries().filter(row => row.1.owner == customer_id)
  claim identical(first, second)

  prove every row in first { identical(b.requests.row(row.0), some(row.1)) }
  prove every row in second { identical(a.requests.row(row.0), some(row.1)) }
  prove every row in first {
    any it in second { identical(it, row) }
  }

  prove every row in second {
    any it in first { identical(it, row) }
  }

  same_members_sorted(first, second, (x, y) => x.0 < y.0)
}

proof fn same_own_requests(a: State, b: State, user: User) {
  require look_alike(a, b, user.id)
  claim if access.own_requests(a, user) returns first {
    if access.own_requests(b, user) returns second { identical(first, second) }
  }

  same_own_rows(a, b, user.id)
}
