import test_tabs { BrowserTab, css }
import server/scenarios { anonymous, wait }
import ./declines
import ./helpers { ask, joined, new_font, published_font, release, signed_in }
import ./main { play }
import ./releases

with scenarios

test "a customer sees each published font's characters and releases" with test_tabs {
  play(() => {
    (admin, tab) = (signed_in("admin"), joined("ann").open_tab("/fonts"))
    expect tab.is_visible("The foundry hasn’t published a font yet.")
    tern = published_font(admin, "Tern", "cab 12")
    release(admin, tern, "я ŋ", notes: "For Sámi.")
    admin.send(Server.releases.add(tern, "é"))

    tab.reload()
    expect tab.texts(css(".card footer")) == ["Version 1.1 · 7 characters"]
    tab.click("Tern")
    expect tab.texts(css(".character-map h3")) == ["Latin 4", "Figures 2", "Cyrillic 1"]
    expect tab.texts(css(".character-map .tile")) == ["a", "b", "c", "ŋ", "1", "2", "я"]
    expect tab.texts(css(".timeline h3")) == ["Version 1.1", "Version 1.0"]
    expect tab.texts(css(".timeline li:first-child .tile")) == ["ŋ", "я"]
    expect tab.is_visible("For Sámi.")
  })
}

test "a font with no release is hidden from customers, and every font from visitors" {
  play(() => {
    (admin, ann) = (signed_in("admin"), joined("ann"))
    secret = new_font(admin, "Secret")
    expect ann.send(Server.catalog.list()).is_empty()
    expect ann.send(Server.catalog.one(secret)) fails e and e.kind is :not_found
    expect admin.send(Server.catalog.one(secret)).details.name == "Secret"
    expect anonymous().send(Server.catalog.list()) fails e and e.kind is :signed_out
  })
}

// Presses Tab until the focus is inside `place`, and returns the tooltips that then show.
fn tab_to(tab: BrowserTab, place: Str) -> List<Text> {
  for _ in 0..60 {
    tab.press("tab")
    if tab.count(css("{place} :focus")) > 0 { break }
  }

  tips_on(tab)
}

fn tips_on(tab: BrowserTab) -> List<Text> {
  wait(1s)
  tab.texts(css("[role=tooltip]"))
}

test "the keyboard can find out which character a tile is" with test_tabs {
  play(() => {
    tern = published_font(signed_in("admin"), "Tern", "аео")
    tab = joined("ann").open_tab("/fonts/{tern}")
    expect tab_to(tab, ".character-map") == ["U+0430 · Cyrillic small letter"]
    for (key, code) in [("right", "0435"), ("end", "043E"), ("left", "0435"), ("home", "0430")] {
      tab.press(key)
      expect tips_on(tab) == ["U+{code} · Cyrillic small letter"]
    }

    // However many there are, one more Tab goes past them.
    tab.press("tab")
    expect tab.count(css(".character-map :focus")) == 0
  })
}

// A card or a table's row leads to a screen that names its characters.
test "every other group of tiles is named, or can be asked about by the keyboard" with test_tabs {
  play(() => {
    admin = signed_in("admin")
    tern = published_font(admin, "Tern", "ab")
    id = ask(admin, tern, "ŋøéð жя")
    _ = ask(admin, tern, "ŋø")
    release(admin, tern, "ð")
    admin.send(Server.declines.add(tern, "жя", "No."))
    admin.send(Server.releases.add(tern, "éж"))
    (address, field, place) = each(
      ("/requests/new", "Your text", ".preview"),
      ("/requests/{id}", "", ".reason"),
      ("/requests/{id}", "", ".timeline"),
      ("/fonts/{tern}", "", ".timeline"),
      ("/desk/{tern}", "", ".gathered"),
      ("/desk/{tern}", "", ".overruled"),
      ("/desk/{tern}", "", ".bundle"),
      ("/desk/{tern}", "Characters to add", ".list-preview"),
      ("/desk/{tern}?tab=declined", "", ".reason"),
    )

    tab = admin.open_tab(address)
    if not field.is_empty() { tab.type(field, "ø") }
    stops = "{place} button[data-tip^='U+'], {place} [tabindex='0'][data-tip^='U+']"
    expect tab.count(css(stops)) > 0
  })
}
