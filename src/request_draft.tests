// A half-written request keeps its font, however its customer leaves it and comes back.
import test_tabs { BrowserTab, css }
import server/scenarios { TestClient, wait }
import ./font { FontName }
import ./helpers { joined, published_font, signed_in }
import ./main { play }
import ./requests

with scenarios, test_tabs

// Tern comes before Wren, so it's the one that My requests offers.
table Start         | font: Str | is_from_wren: Bool | picks: List<Text> {
  offered           | "Tern"    | false              | []
  picked            | "Wren"    | false              | ["Wren"]
  picked_and_undone | "Tern"    | false              | ["Wren", "Tern"]
  linked            | "Wren"    | true               | []
  picked_over_link  | "Tern"    | true               | ["Tern"]
}

type Return = never_left | back | reload | link | new_tab

fn open_form(tab: BrowserTab, start: Start) {
  links: List<Text> = if start.is_from_wren {
    ["Fonts", "Wren", "Try your text"]
  } else {
    ["My requests", "New request"]
  }

  for link in links { tab.click(link) }
}

// `meanwhile` happens while they're away.
fn leave_and_return(
  ann: TestClient,
  edit tab: BrowserTab,
  start: Start,
  way: Return,
  meanwhile: fn(),
) {
  address = tab.address()
  if way is :back | :link { tab.click("Fonts") }
  if way is :new_tab {
    wait(5s)  // The page stores typing on the device a little after it stops.
    tab.close()
  }

  meanwhile()
  wait(2s)
  match way {
    :never_left => {}
    :back => tab.back()
    :reload => tab.reload()
    :link => open_form(tab, start)
    :new_tab => tab = ann.open_tab(address)
  }

  wait(1s)
}

test "a request is saved for the font that it was begun for" {
  set_time_limit(5m)
  play(() => {
    (admin, ann) = (signed_in("admin"), joined("ann"))
    _ = (published_font(admin, "Tern"), published_font(admin, "Wren"))
    (start, way) = (Start.all[each(0..Start.all.size)], Return.all[each(0..Return.all.size)])
    var tab = ann.open_tab("/account")
    open_form(tab, start)
    for name in start.picks { tab.type("Font", name) }
    tab.type("What it’s for", "Signs")
    tab.type("Your text", "ŋa")

    // Each of these comes first in the list.
    newer: List<FontName> = ["Plover", "Auk"]
    for name in newer {
      leave_and_return(ann, edit tab, start, way, () => { _ = published_font(admin, name, "a ŋ") })
      expect tab.texts(css(".preview h2")) == ["{start.font} is missing 1 character"]
    }

    tab.click("Send request")
    expect ann.send(Server.requests.mine()).map(it => it.font_name) == [start.font]
  })
}

test "an empty form keeps the font that it offered, until it's reloaded" {
  play(() => {
    (admin, ann) = (signed_in("admin"), joined("ann"))
    _ = published_font(admin, "Tern", "A-Z a-z")
    tab = ann.open_tab("/requests")
    tab.click("New request")
    _ = published_font(admin, "Plover", "A-Z a-z ŋ")
    wait(2s)
    (reloads, font, finding) = each(
      (false, "Tern", "Tern is missing 1 character"),
      (true, "Plover", "Plover can already set all of this"),
    )
    if reloads { tab.reload() }
    tab.type("What it’s for", "Signs")
    tab.type("Your text", "ŋa")
    expect tab.texts(css(".preview h2")) == [finding]
    tab.click("Send request")
    expect ann.send(Server.requests.mine()).map(it => it.font_name) == [font]
  })
}

test "a half-written request comes back with the font that was offered" {
  play(() => {
    (admin, ann) = (signed_in("admin"), joined("ann"))
    _ = published_font(admin, "Tern", "A-Z a-z")
    tab = ann.open_tab("/requests")
    tab.click("New request")
    tab.type("What it’s for", "Signs")
    tab.type("Your text", "ŋa")
    reloads = each(false, true)
    if not reloads { tab.click("Fonts") }
    _ = published_font(admin, "Plover", "A-Z a-z ŋ")
    wait(2s)
    if reloads { tab.reload() } else { tab.back() }
    wait(1s)
    tab.click("Send request")
    [saved] = ann.send(Server.requests.mine()) else panic("it was saved")
    expect saved.font_name == "Tern"
    expect saved.progress.status is :open and saved.progress.missing == ['ŋ']
  })
}
