import test_tabs { css }
import server/scenarios
import ./account { joined, signed_in }
import ./helpers { new_font, published_font }
import ./main { play }
import ./releases

with scenarios

test "a designer adds fonts, which are listed by name" with test_tabs {
  play(() => {
    admin = signed_in("admin")
    _ = admin.send(Server.fonts.add(FontDetails { name: "Tern Sans" }))
    _ = admin.send(Server.fonts.add(FontDetails { name: "alder" }))
    expect admin.open_tab("/desk").texts(css("main h2")) == ["alder", "Tern Sans"]
  })
}

test "two fonts can't have the same name, and a customer can't add one" {
  play(() => {
    admin = signed_in("admin")
    _ = admin.send(Server.fonts.add(FontDetails { name: "Tern" }))
    expect admin.send(Server.fonts.add(FontDetails { name: " TERN" })) fails e
      and e.message == "There’s already a font called Tern."
    expect joined("ann").send(Server.fonts.add(FontDetails { name: "Mine" })) fails e
      and e.kind is :forbidden
  })
}

test "a doubled space or a pasted zero-width one doesn't make a new name or version" {
  play(() => {
    admin = signed_in("admin")
    tern = published_font(admin, "Tern Sans")
    admin.send(Server.releases.add(tern, "ŋ"))
    if each(true, false) {
      expect new_font(admin, "Tern  Sans") fails e
        and e.message == "There’s already a font called Tern Sans."
    } else {
      expect admin.send(Server.releases.publish(tern, Seen.of(['ŋ']), "1.0\u{200b}", "")) fails e
        and e.message == "That version has already been published."
    }
  })
}

test "a designer renames a font, but not to another's name" with test_tabs {
  play(() => {
    admin = signed_in("admin")
    _ = new_font(admin, "Alder")
    tab = admin.open_tab("/desk/{published_font(admin, "Tern")}")
    tab.click("Edit font")
    tab.type("Name", "alder")
    tab.click("Save")
    expect tab.is_visible("There’s already a font called Alder.")
    tab.type("Name", "TERN")
    tab.click("Save")
    expect tab.texts(css("h1")) == ["TERN"] and not tab.is_visible("Delete font")
  })
}

test "a font can be deleted until it's published, by a designer who has seen its list"
    with test_tabs {
  play(() => {
    admin = signed_in("admin")
    (tern, wren) = (published_font(admin, "Tern"), new_font(admin, "Wren"))
    admin.send(Server.releases.add(wren, "a"))
    nothing = Seen.of(List<Char>())
    expect admin.send(Server.fonts.delete(tern, nothing)) fails e
      and e.message == "Tern has been published, so it can’t be deleted."
    expect admin.send(Server.fonts.delete(wren, nothing)) fails e and e.code == "changed_elsewhere"
    expect joined("ann").send(Server.fonts.delete(wren, Seen.of(['a']))) fails e
      and e.kind is :forbidden

    tab = admin.open_tab("/desk/{wren}")
    tab.click("Delete font")
    tab.click("Delete")
    expect tab.address() == "/desk" and tab.texts(css("main h2")) == ["Tern"]
  })
}
