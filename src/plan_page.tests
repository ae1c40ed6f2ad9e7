// The Plan section, read back against answers that were worked out by hand.
import test_tabs { BrowserTab, css, role }
import server/scenarios { TestClient, becomes_true, wait }
import ../share/sample_text { SampleText }
import ./declines
import ./helpers {
  ask, invited, joined, look_again, new_font, next_release, published_font, release, signed_in,
  spelled, tern_with_requests, withdraw,
}
import ./main { play }
import ./people
import ./releases

with scenarios, test_tabs

// Gives each row as its characters, what it completes and the two running totals.
fn steps_on(tab: BrowserTab) -> List<Text> {
  cells = tab.texts(css(".plan .figure"))
  List.filled_by(cells.size / 3, i => {
    faces = tab.texts(css(".plan tbody tr:nth-child({i + 1}) .tile"))
    "{faces.join("")} {cells[3 * i..3 * i + 3].join(" ")}"
  })
}

fn summary_on(tab: BrowserTab) -> Text { tab.texts(css(".plan [role=status]")).join("") }

test "a plan starts with a budget of 20 in both cases, and follows the designer's choices" {
  play(() => {
    admin = signed_in("admin")
    tab = admin.open_tab("/desk/{tern_with_requests(admin, joined("ann"))}")
    expect not tab.received_text().contains("total_characters")
    tab.click("Plan")
    expect tab.value("Budget") == "20" and tab.is_checked("Both cases")
    expect steps_on(tab) == ["ÄÅÖäåö 3 6 3", "Ññ 1 8 4", "Üü 1 10 5", "ĄąĘęŁłŻż 2 18 7"]
    expect summary_on(tab)
      == "18 characters would complete 7 of 7 requests. That leaves 2 of the budget unused."

    tab.click("Both cases")
    tab.type("Budget", "9")
    expect steps_on(tab) == ["äåö 3 3 3", "ñ 1 4 4", "ü 1 5 5", "ąęłż 2 9 7"]
    tab.type("Budget", "7")
    expect summary_on(tab)
      == "5 characters would complete 5 of 7 requests. That leaves 2 of the budget unused."

    tab.click("Requests")
    tab.click("Plan")
    expect steps_on(tab) == ["äåö 3 3 3", "ñ 1 4 4", "ü 1 5 5"]
  })
}

test "an empty plan says why, and a plan keeps up with changes" {
  play(() => {
    (admin, (ann, ann_id)) = (signed_in("admin"), invited("ann"))
    tern = tern_with_requests(admin, ann)
    tab = admin.open_tab("/desk/{tern}?tab=plan&budget=1")
    expect summary_on(tab)
      == "Nothing fits, since each request needs more than 1 character. That leaves 1 of the budget unused."

    release(admin, tern, "Ñ")
    expect becomes_true(15s, () => steps_on(tab) == ["ñ 1 1 1"])
    _ = ask(ann, tern, "añ")
    expect becomes_true(15s, () => steps_on(tab) == ["ñ 2 1 2"])

    admin.send(Server.people.set_disabled(ann_id, true))
    expect becomes_true(15s, () => steps_on(tab).is_empty())
    expect summary_on(tab) == "Nothing is left to complete. That leaves 1 of the budget unused."
  })
}

test "the plan isn't worked out for a designer who has moved to another section" {
  play(() => {
    (admin, ann) = (signed_in("admin"), joined("ann"))
    tern = tern_with_requests(admin, ann)
    tab = admin.open_tab("/desk/{tern}?tab=plan")
    tab.click("Most wanted")
    wait(2s)
    earlier = tab.received_text().size
    _ = ask(ann, tern, "ø")
    wait(2s)
    received = tab.received_text()
    since = received[earlier..]
    expect since.contains("ø") and not since.contains("considered")
  })
}

test "a budget that's refused shows no plan" {
  play(() => {
    admin = signed_in("admin")
    tab = admin.open_tab("/desk/{tern_with_requests(admin, joined("ann"))}?tab=plan")
    for budget in ["0", "501", "", "-4", "2.5", "ten"] {
      tab.type("Budget", budget)
      expect tab.is_visible("Enter a whole number from 1 to 500.") and tab.count(css(".plan")) == 0
      tab.type("Budget", "500")
      expect steps_on(tab).size == 4
    }
  })
}

test "a font with no release has no plan" {
  play(() => {
    admin = signed_in("admin")
    tab = admin.open_tab("/desk/{new_font(admin, "Wren")}?tab=plan")
    expect tab.is_visible("First release") and not tab.is_visible("Budget")
  })
}

// ## Gathering

test "a designer gathers a plan up to a step, and then the rest" {
  play(() => {
    admin = signed_in("admin")
    tab = admin.open_tab("/desk/{tern_with_requests(admin, joined("ann"))}?tab=plan")
    tab.click("Both cases")
    tab.type("Budget", "9")
    tab.click("Add up to here, step 2")
    expect tab.texts(css(".gathered .tile")) == ["ä", "å", "ñ", "ö"]
    expect tab.is_visible("It would complete 4 requests.")
    expect steps_on(tab) == ["ü 1 1 1", "ąęłż 2 5 3"]

    wait(1s)
    tab.click(each("Add the whole plan", "Add up to here, step 2"))
    expect tab.is_visible("It would complete 7 requests.")
      and tab.count(css(".gathered .tile")) == 9
    expect summary_on(tab).starts_with("Nothing is left to complete.")
  })
}

test "a designer's own change to the next release doesn't stop them gathering" {
  play(() => {
    admin = signed_in("admin")
    tab = admin.open_tab(
      "/desk/{tern_with_requests(admin, joined("ann"))}?tab=plan&both_cases=false"
    )
    tab.click("Add ä ö")
    wait(1s)
    tab.click("Take out ä")
    wait(1s)
    tab.click(each("Add the whole plan", "Add up to here, step {steps_on(tab).size}"))
    expect tab.is_visible("It would complete 7 requests.")
  })
}

test "a designer whose screen is behind is told to look again, unless their steps still stand" {
  play(() => {
    (admin, ann) = (signed_in("admin"), joined("ann"))
    tern = tern_with_requests(admin, ann)
    tab = admin.open_tab("/desk/{tern}?tab=plan&budget=4&both_cases=false")
    (withdrawn, button, added) = each(
      ("ñ", "Add the whole plan", ""),
      ("ñ", "Add up to here, step 1", "äåö"),
      ("öä", "Add up to here, step 1", ""),
    )
    tab.set_network(:late_request(1s))
    tab.click(button)
    withdraw(ann, withdrawn)
    wait(5s)
    expect next_release(admin, tern) == added and tab.is_visible(look_again) == added.is_empty()
    expect steps_on(tab) != ["äåö 3 3 3", "ñ 1 4 4"]
  })
}

test "a change that has appeared on the screen stops one press, if it's in the steps being gathered" {
  play(() => {
    (admin, ann) = (signed_in("admin"), joined("ann"))
    tern = tern_with_requests(admin, ann)
    tab = admin.open_tab("/desk/{tern}?tab=plan&budget=4&both_cases=false")
    withdraw(ann, "ñ")
    expect becomes_true(15s, () => steps_on(tab) == ["äåö 3 3 3", "ü 1 4 4"])
    wait(1s)
    if each(true, false) {
      tab.click("Add up to here, step 1")
      expect next_release(admin, tern) == "äåö"
    } else {
      tab.click("Add the whole plan")
      expect next_release(admin, tern) == ""
      expect tab.screen().contains("this has changed since you opened it")
      wait(5s)
      tab.click("Add the whole plan")
      expect next_release(admin, tern) == "äåöü"
    }
  })
}

test "a button that someone else's change has brought is stopped once, if it would add that change" {
  play(() => {
    admin = signed_in("admin")
    (first, later) = each(("ŋ", "é"), ("é", "ŋ"))
    tern = tern_with_requests(admin, joined("ann"), [first])
    tab = admin.open_tab("/desk/{tern}?tab=plan&both_cases=false")
    _ = ask(joined("bo"), tern, SampleText.of(later) else panic("it's short"))
    wait(2s)
    expect steps_on(tab) == ["é 1 1 1", "ŋ 1 2 2"]
    if later == "ŋ" {
      tab.click("Add up to here, step 1")
      expect next_release(admin, tern) == "é"
    } else {
      tab.click("Add up to here, step 2")
      expect next_release(admin, tern) == ""
      wait(1s)
      tab.click("Add up to here, step 2")
      expect next_release(admin, tern) == "éŋ"
    }
  })
}

test "a change made while the designer was in another section stops them, until they set a budget" {
  play(() => {
    admin = signed_in("admin")
    tern = tern_with_requests(admin, joined("ann"), ["ŋ"])
    tab = admin.open_tab("/desk/{tern}?tab=plan&both_cases=false")
    tab.click("Releases")
    _ = ask(joined("bo"), tern, "é")
    wait(2s)
    tab.click("Plan")
    if each(true, false) {
      tab.click("Add the whole plan")
      expect next_release(admin, tern) == ""
    } else {
      tab.type("Budget", " 7 ")
      expect summary_on(tab)
        == "2 characters would complete 2 of 2 requests. That leaves 5 of the budget unused."
    }

    wait(1s)
    tab.click("Add the whole plan")
    expect next_release(admin, tern) == "éŋ"
  })
}

test "a change to the first step stops a button on the next page" {
  play(() => {
    admin = signed_in("admin")
    letters = List.filled_by(30, i => "{Char(0x431 + i)}")
    tern = tern_with_requests(admin, joined("ann"), letters)
    tab = admin.open_tab("/desk/{tern}?tab=plan&budget=30&both_cases=false")
    _ = ask(joined("bo"), tern, "ю")
    wait(2s)
    tab.click("Next page")
    tab.click("Add up to here, step 27")
    expect next_release(admin, tern) == ""
    wait(1s)
    tab.click("Add up to here, step 27")
    expect next_release(admin, tern) == "бвгдежзийклмнопрстуфхцчшщъю"
  })
}

test "a warning covers just the steps that its button would add, and a double click doesn't pass it" {
  play(() => {
    admin = signed_in("admin")
    tern = tern_with_requests(admin, joined("ann"), ["ŋ"])
    tab = admin.open_tab("/desk/{tern}?tab=plan&both_cases=false")
    _ = (ask(admin, tern, "é"), ask(admin, tern, "₹"))
    wait(2s)
    for button in ["Add up to here, step 2", "Add the whole plan"] {
      tab.double_click(button)
      wait(1s)
      expect next_release(admin, tern) == ""
      expect tab.has_text(css("#notices"), "this has changed since you opened it")
    }

    tab.click("Add up to here, step 3")
    expect next_release(admin, tern) == "éŋ₹"
  })
}

test "a change that the page hasn't had stops just one press" {
  play(() => {
    admin = signed_in("admin")
    tern = tern_with_requests(admin, joined("ann"), ["ŋ"])
    tab = admin.open_tab("/desk/{tern}?tab=plan&both_cases=false")
    tab.set_network(:late_request(1s))
    tab.click("Add up to here, step 1")
    _ = ask(admin, tern, "é")
    wait(5s)
    expect tab.is_visible(look_again)
    tab.click("Add up to here, step 2")
    expect next_release(admin, tern) == "éŋ"
  })
}

test "a designer's own change elsewhere on the screen doesn't stop them, or excuse someone else's" {
  play(() => {
    admin = signed_in("admin")
    tern = tern_with_requests(admin, joined("ann"), ["añ", "ø", "ŋ"])
    admin.send(Server.declines.add(tern, "ø", "No."))
    tab = admin.open_tab("/desk/{tern}?tab=plan&both_cases=false")
    is_warned = each(false, true)
    if is_warned { _ = ask(admin, tern, "é") }
    wait(2s)
    (section, buttons, typed): (Text, List<Text>, List<(Text, Text)>) = each(
      ("Most wanted", ["Add ñ"], []),
      ("Most wanted", ["Decline ñ", "Decline"], [("Reason", "No.")]),
      ("Declined", ["Reconsider “No.”"], []),
      ("Plan", ["Correct the list", "Strike"], [("Characters to strike", "a")]),
    )
    tab.click(section)
    tab.click(buttons[0])
    for (field, text) in typed { tab.type(field, text) }
    for button in buttons[1..] { tab.click(role(:button, button)) }
    tab.click("Plan")
    wait(1s)
    tab.click("Add the whole plan")
    expect next_release(admin, tern).contains("ŋ") == not is_warned
  })
}

test "a plan is gathered once, whatever the network does" {
  play(() => {
    admin = signed_in("admin")
    tern = tern_with_requests(admin, joined("ann"))
    tab = admin.open_tab("/desk/{tern}?tab=plan")
    tab.set_network(each(:lost_request(1), :lost_reply(1), :repeat(5s)))
    tab.click("Add up to here, step 1")
    wait(45s)
    expect next_release(admin, tern) == "ÄÅÖäåö" and not tab.is_visible(look_again)
  })
}

test "a step on a later page gathers all the steps before it" {
  play(() => {
    admin = signed_in("admin")
    han = List.filled_by(30, i => "{Char(0x4e00 + i)}")
    tern = tern_with_requests(admin, joined("ann"), han)
    tab = admin.open_tab("/desk/{tern}?tab=plan&budget=30")
    tab.click("Next page")
    tab.click("Add up to here, step 27")
    expect next_release(admin, tern) == han[..27].join("")
    expect steps_on(tab) == ["{han[27]} 1 1 1", "{han[28]} 1 2 2", "{han[29]} 1 3 3"]
  })
}

test "a designer is told when a plan would take the font past its limit" {
  play(() => {
    admin = signed_in("admin")
    tern = published_font(admin, "Tern", "U+F0000-FFFFC")  // 65,533 characters
    _ = ask(admin, tern, "abc")
    tab = admin.open_tab("/desk/{tern}?tab=plan")
    tab.click("Add the whole plan")
    expect tab.is_visible("A font can have up to 65,535 characters.")
    expect next_release(admin, tern) == ""
  })
}

// ## Copying

test "the plan's characters are copied in the order of its steps, from every page" {
  play(() => {
    admin = signed_in("admin")
    han = List.filled_by(30, i => "{Char(0x4e00 + i)}")
    tab = admin.open_tab(
      "/desk/{tern_with_requests(admin, joined("ann"), han + ["é", ",\u{2126}\u{feff}"])}?tab=plan&budget=35"
    )
    expect steps_on(tab).size == 25
    tab.click("Copy the plan")
    expect tab.copied() == "{han.join(" ")} É é , U+2126 U+FEFF"
    expect tab.is_visible("Copied 35 characters.")
  })
}

// ## Any changes, in any order

table Letter | text: SampleText {
  e_acute    | "é"
  n_tilde    | "ñ"
  o_slash    | "ø"
  eng        | "ŋ"
  rupee      | "₹"
}

// Dee presses the button for one of the first steps, or for the whole plan.
type Move =
  | bo_asks(Letter)
  | eli_toggles(Letter)
  | dee_toggles(Letter)
  | dee_changes_budget
  | dee_leaves_and_returns(bo_asks: Letter?)
  | dee_presses(step: StepNumber?)

type StepNumber = Int where 1 <= it <= 4
type Moves = List<Move> where it.size == 12

data Scene { tern: Text, bo: TestClient, eli: TestClient, tab: BrowserTab }

// The plan's letters, each with the requests that it completes.
fn Scene.rows(self) -> List<Text> { steps_on(@tab).map(row => row.words().list()[..2].join(" ")) }

// Returns the letters that someone else's change puts in another step, or gives another count.
fn Scene.moved_by(self, change: fn()) -> List<Char> {
  earlier = @rows()
  change()
  wait(2s)
  var moved = List<Char>()
  for i, row in @rows() {
    if earlier.get(i) != row { moved.push(row.chars.list()[0]) }
  }

  moved
}

fn Scene.bo_asks(self, letter: Letter, number: Int) {
  _ = ask(@bo, @tern, SampleText.of(letter.text + "a".repeat(number + 1)) else panic("it's short"))
}

// `news` has the letters whose steps someone else has changed since Dee started afresh.
fn make_move(scene: Scene, edit news: List<Char>, move: Move, number: Int) {
  Scene { tern, eli, tab, .. } = scene
  gathered = next_release(eli, tern)
  match move {
    :bo_asks(letter) => news += scene.moved_by(() => scene.bo_asks(letter, number))
    :eli_toggles(letter) => news += scene.moved_by(() => {
      if gathered.contains(letter.text) {
        eli.send(Server.releases.take_out(tern, letter.text))
      } else {
        eli.send(Server.releases.add(tern, letter.text))
      }
    })
    :dee_toggles(letter) => if gathered.contains(letter.text) {
      tab.click("Take out {letter.text}")
    } else {
      tab.type("Characters to add", letter.text)
      tab.click("Add to the release")
    }
    :dee_changes_budget => {
      tab.type("Budget", if tab.value("Budget") == "3" { "4" } else { "3" })
      news.clear()
    }
    :dee_leaves_and_returns(meanwhile) => news += scene.moved_by(() => {
      tab.click("Releases")
      if meanwhile is some(letter) { scene.bo_asks(letter, number) }
      tab.click("Plan")
    })
    :dee_presses(step) => {
      rows = scene.rows()
      count = step else rows.size
      if not 1 <= count <= rows.size { return }
      wanted = rows[..count].map(row => row.chars.list()[0])
      button = if step is none { "Add the whole plan" } else { "Add up to here, step {count}" }
      if wanted.any(letter => news.has(letter)) {
        tab.click(button)
        wait(1s)
        expect next_release(eli, tern) == gathered
      }

      tab.click(button)
      expect next_release(eli, tern) == spelled((gathered.chars.list() + wanted).sorted())
      news.clear()
    }
  }

  wait(2s)
}

test "a plan's button is stopped once just when someone else has changed a step that it would add" (
  moves: Moves,
) {
  set_time_limit(5m)
  play(() => {
    (eli, bo) = (signed_in("admin"), joined("bo"))
    tern = tern_with_requests(eli, bo, ["ñ", "ø", "₹"])
    tab = invited("dee", :designer).0.open_tab("/desk/{tern}?tab=plan&budget=4&both_cases=false")
    var news = List<Char>()
    for number, move in moves + [:dee_presses(1), :dee_presses(none)] {
      make_move(Scene { tern, bo, eli, tab }, edit news, move, number)
    }
  })
}
