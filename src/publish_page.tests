// What a designer is told when they publish a list that someone else has changed.
import calls { Seen }
import test_tabs { BrowserTab, css }
import server/scenarios { TestClient, becomes_true, wait }
import ./catalog
import ./helpers { ask, invited, next_release, published_font, signed_in, spelled }
import ./main { play }
import ./releases

with scenarios, test_tabs

data Desk { tern: Text, eli: TestClient, tab: BrowserTab }

// Dee opens Tern's screen, once `gathered` is in its next release.
fn open_desk(gathered: Str) -> Desk {
  eli = signed_in("admin")
  tern = published_font(eli, "Tern", "A-Z a-z")
  if not gathered.is_empty() { eli.send(Server.releases.add(tern, gathered)) }
  tab = invited("dee", :designer).0.open_tab("/desk/{tern}")
  Desk { tern, eli, tab }
}

fn Desk.eli_adds(self, list: Str) {
  @eli.send(Server.releases.add(@tern, list))
  wait(2s)
}

fn Desk.eli_takes_out(self, list: Str) {
  @eli.send(Server.releases.take_out(@tern, list))
  wait(2s)
}

fn Desk.dee_adds(self, list: Str) {
  @tab.type("Characters to add", list)
  @tab.click("Add to the release")
  wait(1s)
}

fn Desk.open_dialog(self) { @tab.click(css(".next-release > .primary")) }

// Presses the dialog's button, and gives the lines of the warning.
fn Desk.press_publish(self) -> List<Text> {
  @tab.click("Publish")
  wait(1s)
  @warning()
}

fn Desk.warning(self) -> List<Text> {
  @tab.texts(css(".changes dt")).map(heading => {
    group = ".changes [aria-label=\"{heading}\"]"
    parts = @tab.texts(css("{group} .tile")) + @tab.texts(css("{group} button"))
    "{heading} {parts.join(" ")}"
  })
}

// The characters of each release after the first, with the oldest first.
fn Desk.releases(self) -> List<Text> {
  @eli.send(Server.catalog.one(@tern)).releases.reversed()[1..].map(it => spelled(it.characters))
}

test "a colleague's change past the end of what's shown stops one press, and is named" {
  play(() => {
    desk = open_desk("U+0100-017F")
    desk.eli_takes_out("ž")
    desk.eli_adds("₹")
    desk.tab.click("Publish 128 characters")
    expect desk.press_publish() == ["Added ₹", "Taken out ž"] and desk.releases().is_empty()

    expect desk.press_publish().is_empty()
    latin = List.filled_by(128, i => Char(0x100 + i)).filter(it => it != 'ž')
    expect desk.releases() == ["{spelled(latin)}₹"]
  })
}

test "characters that a colleague has published are named, beside what they've added since" {
  play(() => {
    desk = open_desk("é ŋ")
    desk.eli.send(Server.releases.publish(desk.tern, Seen.of(['é', 'ŋ']), "1.1", ""))
    wait(2s)
    desk.eli_adds("ñ")
    desk.tab.click("Publish 1 character")
    expect desk.press_publish() == ["Added ñ", "Already published é ŋ"]
    expect desk.releases() == ["éŋ"]

    expect desk.press_publish().is_empty() and desk.releases() == ["éŋ", "ñ"]
    expect desk.eli.send(Server.catalog.one(desk.tern)).releases[0].version == "1.2"
  })
}

test "a change that has been undone stops nothing" {
  play(() => {
    desk = open_desk("ŋ")
    desk.eli_adds("₹")
    desk.eli_takes_out("₹")
    desk.open_dialog()
    expect desk.press_publish().is_empty() and desk.releases() == ["ŋ"]
  })
}

test "a designer's own changes never stop them, and don't excuse a colleague's" {
  play(() => {
    desk = open_desk("")
    desk.dee_adds("ŋ é")
    desk.tab.click("Take out é")
    wait(1s)
    desk.open_dialog()
    expect desk.press_publish().is_empty() and desk.releases() == ["ŋ"]

    desk.eli_adds("₹")
    desk.dee_adds("ñ")
    desk.open_dialog()
    expect desk.press_publish() == ["Added ₹"] and desk.releases() == ["ŋ"]
    expect desk.press_publish().is_empty() and desk.releases() == ["ŋ", "ñ₹"]
  })
}

test "no way of changing the list on the screen stops its designer, or excuses a colleague" {
  play(() => {
    desk = open_desk("ŋ")
    _ = ask(desk.eli, desk.tern, "éñ")
    wait(2s)
    is_warned = each(false, true)
    if is_warned { desk.eli_takes_out("ŋ") }
    desk.dee_adds("ø")
    (buttons, added): (List<Text>, Text) = each(
      (["Add é"], "éø"),
      (["Add é ñ"], "éñø"),
      (["Plan", "Both cases", "Add the whole plan"], "éñø"),
      (["take them all out", "Take out", "Add ñ"], "ñ"),
    )
    for button in buttons {
      desk.tab.click(button)
      wait(1s)
    }

    desk.open_dialog()
    if is_warned { expect desk.press_publish() == ["Taken out ŋ"] }
    expect desk.press_publish().is_empty()
    expect desk.releases().map(it => it.replace("ŋ", "")) == [added]
  })
}

test "a designer's own change doesn't stop them while it's still on its way" {
  play(() => {
    desk = open_desk("ŋ")
    desk.tab.set_network(each(:late_request(1500ms), :late_reply(1500ms), :lost_reply(1)))
    desk.tab.type("Characters to add", "é")
    desk.tab.click("Add to the release")
    desk.open_dialog()
    desk.tab.click("Publish")
    wait(45s)
    expect desk.releases() == ["éŋ"]
  })
}

test "a colleague's change isn't excused by arriving with the answer to the designer's own" {
  play(() => {
    desk = open_desk("ŋ")
    desk.tab.set_network(:late_request(1500ms))
    desk.dee_adds("é")
    desk.eli_adds("₹")
    desk.open_dialog()
    expect desk.press_publish() == ["Added ₹"]
  })
}

test "a change that the page hasn't had stops one press too, and is named" {
  play(() => {
    desk = open_desk("ŋ")
    desk.open_dialog()
    desk.tab.set_network(:late_request(1s))
    desk.tab.click("Publish")
    desk.eli_adds("₹")
    expect desk.warning() == ["Added ₹"]
    expect desk.press_publish().is_empty() and desk.releases() == ["ŋ₹"]
  })
}

test "a colleague's addition doesn't go out with a release unread" {
  play(() => {
    admin = signed_in("admin")
    tern = published_font(admin, "Tern")
    admin.send(Server.releases.add(tern, "ŋ"))
    tab = invited("dee", :designer).0.open_tab("/desk/{tern}")
    tab.click("Publish 1 character")
    tab.set_network(:late_request(2s))
    tab.click("Publish")
    admin.send(Server.releases.add(tern, "é"))
    wait(10s)
    expect tab.has_text(css("dialog"), "The next release has changed")
    expect tab.texts(css("dialog form > .tiles .tile")) == ["é", "ŋ"]
      and next_release(admin, tern) == "éŋ"
  })
}

test "an addition that appears under an open dialog stops the next press" {
  play(() => {
    admin = signed_in("admin")
    tern = published_font(admin, "Tern")
    admin.send(Server.releases.add(tern, "ŋ"))
    tab = invited("dee", :designer).0.open_tab("/desk/{tern}")
    tab.click("Publish 1 character")
    admin.send(Server.releases.add(tern, "é"))
    expect becomes_true(15s, () => tab.texts(css("dialog .tile")) == ["é", "ŋ"])
    tab.click("Publish")
    expect next_release(admin, tern) == "éŋ"

    wait(5s)
    tab.click("Publish")
    expect admin.send(Server.catalog.one(tern)).releases[0].characters == ['é', 'ŋ']
  })
}

test "the warning names 20 of each, and says how many more there are" {
  play(() => {
    desk = open_desk("а-я")
    desk.eli_takes_out("а-ф")
    desk.eli_adds("U+0391-03A1 0-9")
    desk.open_dialog()
    expect desk.press_publish() == [
      "Added 0 1 2 3 4 5 6 7 8 9 Α Β Γ Δ Ε Ζ Η Θ Ι Κ 7 more",
      "Taken out а б в г д е ж з и й к л м н о п р с т у 1 more",
    ]
  })
}

test "a double click doesn't get past the warning, and a later change brings another" {
  play(() => {
    desk = open_desk("ŋ")
    desk.eli_adds("₹")
    desk.open_dialog()
    desk.tab.double_click("Publish")
    wait(1s)
    expect desk.warning() == ["Added ₹"] and desk.releases().is_empty()

    desk.eli_adds("é")
    expect desk.press_publish() == ["Added é"]
    desk.tab.type("Version", "1.0")
    expect desk.press_publish().is_empty()
    expect desk.tab.texts(css(".field-error")) == ["That version has already been published."]
    desk.tab.type("Version", "2.0")
    expect desk.press_publish().is_empty() and desk.releases() == ["éŋ₹"]
  })
}

// ## Any changes, in any order

table Letter | character: Char {
  e_acute    | 'é'
  n_tilde    | 'ñ'
  o_slash    | 'ø'
  eng        | 'ŋ'
  rupee      | '₹'
}

type When = under_the_dialog | as_it_is_sent

type Move =
  | eli_toggles(Letter)
  | eli_publishes
  | dee_toggles(Letter)
  | dee_types(Letter, Letter)
  | dee_changes_section
  | dee_reloads
  | dee_publishes(eli_toggles: (Letter, When)?)

// A scene is slow, so few are drawn, and each has to be long.
type Moves = List<Move> where it.size == 12

// `news` has each character that Eli was the last to move, and that isn't where Dee last knew it.
data Model { gathered: Set<Char>, news: Set<Char> = Set(), releases: List<Text> = [] }

fn toggle(edit set: Set<Char>, character: Char) {
  if not set.swap_remove(character) { set.add(character) }
}

fn Model.is_published(self, character: Char) -> Bool {
  @releases.any(it => it.chars.has(character))
}

fn Model.publish(edit self) {
  @releases.push(spelled(replace(edit @gathered, Set()).keys().sorted()))
}

fn Model.warning(self) -> List<Text> {
  heading_of: List<(Char, Text)> = @news.keys().sorted().map(c => {
    if @gathered.has(c) {
      (c, "Added")
    } else if @is_published(c) {
      (c, "Already published")
    } else {
      (c, "Taken out")
    }
  })

  ["Added", "Taken out", "Already published"].filter_map(heading => {
    listed = heading_of.filter(it => it.1 == heading).map(it => "{it.0}")
    if listed.is_empty() { none } else { some("{heading} {listed.join(" ")}") }
  })
}

fn eli_toggles(desk: Desk, edit model: Model, character: Char) {
  if model.is_published(character) { return }
  if model.gathered.has(character) {
    desk.eli_takes_out("{character}")
  } else {
    desk.eli_adds("{character}")
  }

  toggle(edit model.gathered, character)
  toggle(edit model.news, character)
}

fn dee_types(desk: Desk, edit model: Model, typed: [Char]) {
  desk.dee_adds(spelled(typed))
  for character in typed {
    if not model.is_published(character) and model.gathered.add(character) {
      model.news.swap_remove(character)
    }
  }
}

fn dee_publishes(desk: Desk, edit model: Model, meanwhile: (Letter, When)?) {
  if model.gathered.is_empty() { return }
  desk.open_dialog()
  if meanwhile is some((letter, :under_the_dialog)) {
    eli_toggles(desk, edit model, letter.character)
  }

  // She's stopped as it's sent by a change that her page hasn't had.
  if meanwhile is some((letter, :as_it_is_sent)) and model.news.is_empty() {
    desk.tab.set_network(:late_request(1s))
    desk.tab.click("Publish")
    eli_toggles(desk, edit model, letter.character)
    wait(2s)
  } else {
    _ = desk.press_publish()
  }

  expect desk.warning() == model.warning()
  if model.news.is_empty() { model.publish() } else { desk.tab.click("Cancel") }
  model.news.clear()
}

fn make_move(desk: Desk, edit model: Model, move: Move) {
  match move {
    :eli_toggles(letter) => eli_toggles(desk, edit model, letter.character)
    :eli_publishes => if not model.gathered.is_empty() {
      seen = Seen.of(model.gathered.keys().sorted())
      desk.eli.send(Server.releases.publish(desk.tern, seen, "1.{model.releases.size + 1}", ""))
      for character in seen.value { toggle(edit model.news, character) }
      model.publish()
    }
    :dee_toggles(letter) => if model.gathered.swap_remove(letter.character) {
      desk.tab.click("Take out {letter.character}")
      model.news.swap_remove(letter.character)
    } else {
      dee_types(desk, edit model, [letter.character])
    }
    :dee_types(first, second) => dee_types(desk, edit model, [first.character, second.character])
    :dee_changes_section => {
      desk.tab.click("Releases")
      desk.tab.click("Most wanted")
    }
    :dee_reloads => {
      desk.tab.reload()
      model.news.clear()
    }
    :dee_publishes(meanwhile) => dee_publishes(desk, edit model, meanwhile)
  }

  wait(2s)
  expect desk.releases() == model.releases
}

test "a press of Publish is stopped just when someone else has changed the list, and says how" (
  moves: Moves,
) {
  set_time_limit(5m)
  play(() => {
    desk = open_desk("é ŋ")
    var model = Model { gathered: Set.of(['é', 'ŋ']) }
    for move in moves + [:dee_publishes(none), :dee_publishes(none)] {
      make_move(desk, edit model, move)
    }
  })
}
