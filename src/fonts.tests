import test_tabs { css }
import unicode
import server/scenarios
import ./helpers { joined, new_font, published_font, signed_in }
import ./main { play }
import ./releases

with scenarios

test "a designer adds fonts, which are listed by name" with test_tabs {
  play(() => {
    admin = signed_in("admin")
    _ = admin.send(Server.fonts.add(FontDetails { name: "Tern Sans" }))
    _ = admin.send(Server.fonts.add(FontDetails { name: "alder" }))
    expect admin.open_tab("/desk").texts(css("main h2")) == ["alder", "Tern Sans"]
  })
}

test "two fonts can't have the same name, and a customer can't add one" {
  play(() => {
    admin = signed_in("admin")
    _ = admin.send(Server.fonts.add(FontDetails { name: "Tern" }))
    expect admin.send(Server.fonts.add(FontDetails { name: " TERN" })) fails e
      and e.message == "There’s already a font called Tern."
    expect joined("ann").send(Server.fonts.add(FontDetails { name: "Mine" })) fails e
      and e.kind is :forbidden
  })
}

test "a doubled space or a pasted zero-width one doesn't make a new name or version" {
  play(() => {
    admin = signed_in("admin")
    tern = published_font(admin, "Tern Sans")
    admin.send(Server.releases.add(tern, "ŋ"))
    if each(true, false) {
      expect new_font(admin, "Tern  Sans") fails e
        and e.message == "There’s already a font called Tern Sans."
    } else {
      expect admin.send(Server.releases.publish(tern, Seen.of(['ŋ']), "1.0\u{200b}", "")) fails e
        and e.message == "That version has already been published."
    }
  })
}

// What can come between two words, or two letters, without a reader noticing.
table Space | text: Str {
  plain     | " "
  doubled   | "  "
  tab       | "\t"
  no_break  | "\u{a0}"
  padded    | " \u{200b} "
}

table Unseen     | text: Str {
  absent         | ""
  zero_width     | "\u{200b}"
  soft_hyphen    | "\u{ad}"
  direction_mark | "\u{200e}"
  selector       | "\u{fe0f}"
}

data Spelling { space: Space, unseen: Unseen, place: u8, is_capital: Bool, is_composed: Bool }

// However it's spelled, this reads "Été Sans".
fn Spelling.text(self) -> Text {
  accented = if @is_composed { "\u{e9}" } else { "e\u{301}" }
  var parts: List<Text> = [accented, "t", accented, @space.text, "s", "a", "n", "s"]
  parts.insert(@place % 9, @unseen.text)
  if @is_capital { unicode.upper(parts.join("")) } else { parts.join("") }
}

test "a name or a version is taken just when it reads like another" (a: Spelling, b: Spelling) {
  play(() => {
    (admin, first, second) = (signed_in("admin"), a.text(), b.text())
    (taken, other) = (new_font(admin, first), new_font(admin, "{second}!"))
    renaming = Edit.of(FontDetails { name: "{second}!" }, FontDetails { name: second })
    expect new_font(admin, second) fails e and e.message.starts_with("There’s already a font")
    expect admin.send(Server.fonts.update(other, renaming)) fails e
      and e.message.starts_with("There’s already a font")

    admin.send(Server.releases.add(taken, "a"))
    admin.send(Server.releases.publish(taken, Seen.of(['a']), first, ""))
    admin.send(Server.releases.add(taken, "b"))
    expect admin.send(Server.releases.publish(taken, Seen.of(['b']), second, "")) fails e
      and e.message == "That version has already been published."
    admin.send(Server.releases.publish(taken, Seen.of(['b']), each("ete sans", "étésans"), ""))
  })
}

test "a designer renames a font, but not to another's name" with test_tabs {
  play(() => {
    admin = signed_in("admin")
    _ = new_font(admin, "Alder")
    tab = admin.open_tab("/desk/{published_font(admin, "Tern")}")
    tab.click("Edit font")
    tab.type("Name", "alder")
    tab.click("Save")
    expect tab.is_visible("There’s already a font called Alder.")
    tab.type("Name", "TERN")
    tab.click("Save")
    expect tab.texts(css("h1")) == ["TERN"] and not tab.is_visible("Delete font")
  })
}

test "a font can be deleted until it's published, by a designer who has seen its list"
    with test_tabs {
  play(() => {
    admin = signed_in("admin")
    (tern, wren) = (published_font(admin, "Tern"), new_font(admin, "Wren"))
    admin.send(Server.releases.add(wren, "a"))
    nothing = Seen.of(List<Char>())
    expect admin.send(Server.fonts.delete(tern, nothing)) fails e
      and e.message == "Tern has been published, so it can’t be deleted."
    expect admin.send(Server.fonts.delete(wren, nothing)) fails e and e.code == "changed_elsewhere"
    expect joined("ann").send(Server.fonts.delete(wren, Seen.of(['a']))) fails e
      and e.kind is :forbidden

    tab = admin.open_tab("/desk/{wren}")
    tab.click("Delete font")
    tab.click("Delete")
    expect tab.address() == "/desk" and tab.texts(css("main h2")) == ["Tern"]
  })
}
