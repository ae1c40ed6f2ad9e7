import test_tabs { css }
import server/scenarios { anonymous }
import ./account { joined, signed_in }
import ./helpers { new_font, published_font, release }
import ./main { play }
import ./releases

with scenarios

test "a customer sees each published font's characters and releases" with test_tabs {
  play(() => {
    (admin, tab) = (signed_in("admin"), joined("ann").open_tab("/fonts"))
    expect tab.is_visible("The foundry hasn’t published a font yet.")
    tern = published_font(admin, "Tern", "cab 12")
    release(admin, tern, "я ŋ", notes: "For Sámi.")
    admin.send(Server.releases.add(tern, "é"))

    tab.reload()
    expect tab.texts(css(".card footer")) == ["Version 1.1 · 7 characters"]
    tab.click("Tern")
    expect tab.texts(css(".character-map h3")) == ["Latin 4", "Figures 2", "Cyrillic 1"]
    expect tab.texts(css(".character-map .tile")) == ["a", "b", "c", "ŋ", "1", "2", "я"]
    expect tab.texts(css(".timeline h3")) == ["Version 1.1", "Version 1.0"]
    expect tab.texts(css(".timeline li:first-child .tile")) == ["ŋ", "я"]
    expect tab.is_visible("For Sámi.")
  })
}

test "a font with no release is hidden from customers, and every font from visitors" {
  play(() => {
    (admin, ann) = (signed_in("admin"), joined("ann"))
    secret = new_font(admin, "Secret")
    expect ann.send(Server.catalog.list()).is_empty()
    expect ann.send(Server.catalog.one(secret)) fails e and e.kind is :not_found
    expect admin.send(Server.catalog.one(secret)).details.name == "Secret"
    expect anonymous().send(Server.catalog.list()) fails e and e.kind is :signed_out
  })
}
