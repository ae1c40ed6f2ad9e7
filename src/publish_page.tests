// What a designer is told when they publish a list that someone else has changed.
import test_tabs { BrowserTab, css }
import server/scenarios { TestClient, wait }
import ./account { signed_in }
import ./catalog
import ./helpers { published_font, spelled }
import ./main { play }
import ./people { invited }
import ./releases

with scenarios, test_tabs

data Desk { tern: Text, eli: TestClient, tab: BrowserTab }

// Dee opens Tern's screen, once `gathered` is in its next release.
fn open_desk(gathered: Str) -> Desk {
  eli = signed_in("admin")
  tern = published_font(eli, "Tern", "A-Z a-z")
  if not gathered.is_empty() { eli.send(Server.releases.add(tern, gathered)) }
  tab = invited("dee", :designer).0.open_tab("/desk/{tern}")
  Desk { tern, eli, tab }
}

fn Desk.eli_adds(self, list: Str) {
  @eli.send(Server.releases.add(@tern, list))
  wait(2s)
}

fn Desk.eli_takes_out(self, list: Str) {
  @eli.send(Server.releases.take_out(@tern, list))
  wait(2s)
}

fn Desk.dee_adds(self, list: Str) {
  @tab.type("Characters to add", list)
  @tab.click("Add to the release")
  wait(1s)
}

fn Desk.open_dialog(self) { @tab.click(css(".next-release > .primary")) }

// Presses the dialog's button, and gives the lines of the warning.
fn Desk.press_publish(self) -> List<Text> {
  @tab.click("Publish")
  wait(1s)
  @warning()
}

fn Desk.warning(self) -> List<Text> {
  @tab.texts(css(".changes dt")).map(heading => {
    group = ".changes [aria-label=\"{heading}\"]"
    parts = @tab.texts(css("{group} .tile")) + @tab.texts(css("{group} button"))
    "{heading} {parts.join(" ")}"
  })
}

// The characters of each release after the first, with the oldest first.
fn Desk.releases(self) -> List<Text> {
  @eli.send(Server.catalog.one(@tern)).releases.reversed()[1..].map(it => spelled(it.characters))
}

test "a colleague's change past the end of what's shown stops one press, and is named" {
  play(() => {
    desk = open_desk("U+0100-017F")
    desk.eli_takes_out("ž")
    desk.eli_adds("₹")
    desk.tab.click("Publish 128 characters")
    expect desk.press_publish() == ["Added ₹", "Taken out ž"] and desk.releases().is_empty()

    expect desk.press_publish().is_empty()
    latin = List.filled_by(128, i => Char(0x100 + i)).filter(it => it != 'ž')
    expect desk.releases() == ["{spelled(latin)}₹"]
  })
}

test "a designer's own changes never stop them, and don't excuse a colleague's" {
  play(() => {
    desk = open_desk("")
    desk.dee_adds("ŋ é")
    desk.tab.click("Take out é")
    wait(1s)
    desk.open_dialog()
    expect desk.press_publish().is_empty() and desk.releases() == ["ŋ"]

    desk.eli_adds("₹")
    desk.dee_adds("ñ")
    desk.open_dialog()
    expect desk.press_publish() == ["Added ₹"] and desk.releases() == ["ŋ"]
    expect desk.press_publish().is_empty() and desk.releases() == ["ŋ", "ñ₹"]
  })
}
