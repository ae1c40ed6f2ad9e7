// These tests break each rule in `State.rules` on purpose. The mutations never do, so nothing else
// would notice if a rule were weakened or removed.
import ./font { font_with }
import ./request { RequestDetails }

fn request_by(customer_id: Str, title: Str = "Signs") -> Private<Request> {
  details = RequestDetails { title, text: "ŋa" }
  asked = Request { font_id: "tern", details, asked_at: Moment.epoch(), earlier_releases: 2 }
  Private(customer_id, asked)
}

// Returns whether the rules let `user_id` make this edit. Dee is a designer, and the rest are
// customers.
fn is_allowed(user_id: Str, make_edit: fn(edit State)) -> Bool {
  var before = State {}
  before.fonts.insert("tern", font_with(["ab", "c"]))
  before.requests.insert("signs", request_by("ann"))
  role: Role = if user_id == "dee" { :designer } else { :customer }
  var after = copy before, tx = saved_state.fake_tx(user_id, Moment.epoch(), role.rank())
  make_edit(edit after)
  saved_state.run_rules(before, after, edit tx)
  tx.broken_rule is none
}

test "only staff can set someone else's name" {
  expect is_allowed("ann", db => db.names.put("ann", "Ann"))
  expect not is_allowed("bo", db => db.names.put("ann", "Ann"))
  expect is_allowed("dee", db => db.names.put("ann", "Ann"))
}

test "only staff can disable someone" {
  expect is_allowed("dee", db => db.disabled.put("ann", Moment.epoch()))
  expect not is_allowed("bo", db => db.disabled.put("ann", Moment.epoch()))
}

test "only designers change fonts" {
  expect is_allowed("dee", db => db.fonts.put("new", font_with(["ab", "c"])))
  expect not is_allowed("ann", db => db.fonts.put("new", font_with(["ab", "c"])))
  expect is_allowed("dee", db => db.set_unreleased("tern", Set.of(['d'])))
  expect not is_allowed("ann", db => db.set_unreleased("tern", Set.of(['d'])))
  expect is_allowed("dee", db => db.declines.put("tern", []))
  expect not is_allowed("ann", db => db.declines.put("tern", []))
}

test "a release never disappears or gains a character" {
  expect is_allowed("dee", db => db.fonts.put("tern", font_with(["ab", "c", "d"])))
  expect is_allowed("dee", db => db.fonts.put("tern", font_with(["a", "c"])))
  expect not is_allowed("dee", db => db.fonts.put("tern", font_with(["ab", "cd"])))
  expect not is_allowed("dee", db => db.fonts.put("tern", font_with(["ab"])))
  expect not is_allowed("dee", db => db.fonts.remove("tern"))
}

test "only its customer makes or changes a request" {
  expect is_allowed("ann", db => db.requests.put(each("signs", "new"), request_by("ann", "Menu")))
  expect is_allowed("ann", db => db.requests.remove("signs"))

  other = each("bo", "dee")
  expect not is_allowed(
    other,
    db => db.requests.put(each("signs", "new"), request_by("ann", "Menu")),
  )
  expect not is_allowed(other, db => db.requests.put("signs", request_by(other)))
  expect not is_allowed(other, db => db.requests.remove("signs"))
}
