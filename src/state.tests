// These tests break each rule in `State.rules` on purpose. The mutations never do, so nothing else
// would notice if a rule were weakened or removed.
import ./decline { Reason }
import ./font { FontName, Release, Version, font_with_releases }
import ./request { RequestDetails, Title }

fn request_by(customer_id: Str, title: Str = "Signs") -> Private<Request> {
  details = RequestDetails { title, text: "ŋa" }
  asked = Request { font_id: "tern", details, asked_at: Moment.epoch(), earlier_releases: 2 }
  Private(customer_id, asked)
}

// Returns whether the rules let `user_id` make this edit. Dee is a designer, and the rest are
// customers. Tern has released ab and then c, from which z was struck, and d is in its next
// release.
fn is_allowed(user_id: Str, make_edit: fn(edit State)) -> Bool {
  var before = State {}
  var tern = font_with_releases(["ab", "c"])
  tern.releases[1].struck.add('z')
  before.fonts.insert("tern", tern)
  before.set_unreleased("tern", Set.of(['d']))
  before.requests.insert("signs", request_by("ann"))
  role: Role = if user_id == "dee" { :designer } else { :customer }
  var after = copy before, tx = saved_state.fake_tx(user_id, Moment.epoch(), role.rank())
  make_edit(edit after)
  saved_state.run_rules(before, after, edit tx)
  tx.broken_rule is none
}

test "only staff can set someone else's name" {
  expect is_allowed("ann", db => db.names.put("ann", Name { text: "Ann" }))
  expect not is_allowed("bo", db => db.names.put("ann", Name { text: "Ann" }))
  expect is_allowed("dee", db => db.names.put("ann", Name { text: "Ann" }))
}

test "only staff can disable someone" {
  expect is_allowed("dee", db => db.disabled.put("ann", Moment.epoch()))
  expect not is_allowed("bo", db => db.disabled.put("ann", Moment.epoch()))
}

test "only designers change fonts" {
  expect is_allowed("dee", db => db.fonts.put("new", font_with_releases([])))
  expect not is_allowed("ann", db => db.fonts.put("new", font_with_releases([])))
  expect is_allowed("dee", db => db.set_unreleased("tern", Set.of(['e'])))
  expect not is_allowed("ann", db => db.set_unreleased("tern", Set.of(['e'])))
  expect is_allowed("dee", db => db.declines.put("tern", []))
  expect not is_allowed("ann", db => db.declines.put("tern", []))
}

fn may_edit_tern(make_edit: fn(edit Font)) -> Bool {
  is_allowed("dee", db => { _ = db.fonts.update("tern", tern => make_edit(edit tern)) })
}

test "a release never disappears or gains a character" {
  expect may_edit_tern(tern => { tern.details.name = "Arctic Tern" })
  expect not may_edit_tern(tern => { tern.releases[each(0, 1)].characters.add('d') })
  expect not may_edit_tern(tern => tern.releases.truncate(1))
  expect not may_edit_tern(tern => tern.releases.reverse())
  expect not may_edit_tern(tern => { tern.releases[0].version = "0.9" })
  expect not may_edit_tern(tern => { tern.releases[0].notes = "Rewritten." })
  expect not may_edit_tern(tern => { tern.releases[0].published_at += 1s })
  expect not is_allowed("dee", db => db.fonts.remove("tern"))
}

// Returns whether Tern's second release, which has c and has struck z, may be left with these.
fn may_leave(characters: Str, struck: Str) -> Bool {
  may_edit_tern(tern => {
    tern.releases[1].characters = Set.of(characters.chars.list())
    tern.releases[1].struck = Set.of(struck.chars.list())
  })
}

test "a release only loses a character by recording it as struck" {
  expect may_leave("", "cz")
  expect not may_leave("", each("z", "c", "acz"))
  expect not may_leave("c", each("", "cz", "yz"))
  expect not may_leave("cz", each("", "z"))
}

// Gives Tern a release for each of `lists`, and clears its next release.
fn publish(edit db: State, lists: [Str], struck: Str = "") {
  _ = db.fonts.update("tern", tern => {
    for release in font_with_releases(lists).releases {
      tern.releases.push(Release { ..release, struck: Set.of(struck.chars.list()) })
    }
  })

  db.unreleased.remove("tern")
}

test "a new release is just what had been gathered" {
  expect is_allowed("dee", db => publish(edit db, ["d"]))
  expect not is_allowed("dee", db => publish(edit db, [each("", "e", "de")]))
  expect not is_allowed("dee", db => publish(edit db, ["d", each("d", "e")]))
  expect not is_allowed("dee", db => publish(edit db, ["d"], struck: "e"))
  expect not is_allowed("dee", db => db.fonts.put("new", font_with_releases(["d"])))

  // What's published can't stay in the next release, or have been gathered by the same change.
  expect not is_allowed("dee", db => {
    publish(edit db, ["d"])
    db.set_unreleased("tern", Set.of(['d']))
  })

  expect not is_allowed("dee", db => {
    db.set_unreleased("tern", Set.of(['e']))
    publish(edit db, ["e"])
  })
}

test "only its customer makes or changes a request" {
  expect is_allowed("ann", db => db.requests.put(each("signs", "new"), request_by("ann", "Menu")))
  expect is_allowed("ann", db => db.requests.remove("signs"))

  other = each("bo", "dee")
  expect not is_allowed(
    other,
    db => db.requests.put(each("signs", "new"), request_by("ann", "Menu")),
  )
  expect not is_allowed(other, db => db.requests.put("signs", request_by(other)))
  expect not is_allowed(other, db => db.requests.remove("signs"))
}

// ## The saved types

table Inkless    | text: Str {
  space          | " "
  zero_width     | "\u{200b}"
  soft_hyphen    | "\u{ad}"
  direction_mark | "\u{200f}"
  filler         | "\u{3164}"
  blank_braille  | "\u{2800}"
  control        | "\u{7}"
  selector       | "\u{fe0f}"
}

type Padding = List<Inkless> where it.size <= 10

// Whether each kind of text that people are required to fill in can be this.
fn accepted(text: Str) -> List<Bool> {
  [
    UserName.of(text) is not none,
    FontName.of(text) is not none,
    Version.of(text) is not none,
    Title.of(text) is not none,
    Reason.of(text) is not none,
  ]
}

test "whatever has to be filled in needs something that can be seen" (drawn: Padding) {
  padding = drawn.map(it => it.text).join("")
  expect not accepted(padding).has(true)
  expect not accepted("{padding}{each("a", "1", "否", "ن", "👎")}").has(false)
}

expect Name.upgrade("Ann").text == "Ann" and Name.upgrade("\u{3164}").text == "No name"
