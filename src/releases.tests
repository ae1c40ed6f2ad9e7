import tasks
import test_tabs { css }
import server/scenarios { becomes_true, wait }
import ./catalog
import ./declines
import ./helpers {
  ask, invited, joined, new_font, next_release, published_font, release, signed_in, spelled,
}
import ./main { play }
import ./requests

with scenarios

test "the next release gathers what's new, from designers who work at the same time" {
  play(() => {
    (admin, (dee, _)) = (signed_in("admin"), invited("dee", :designer))
    tern = published_font(admin, "Tern")
    (designers, lists) = ([copy admin, dee], ["a-z ŋ é", "Ŋ é"])
    _ = tasks.map_index(2, i => designers[i].post_call(Server.releases.add(tern, lists[i])))
    expect next_release(admin, tern) == "éŊŋ"
    admin.send(Server.releases.take_out(tern, "é"))
    expect next_release(admin, tern) == "Ŋŋ"
  })
}

test "a designer's mistakes are explained" {
  play(() => {
    admin = signed_in("admin")
    tern = published_font(admin, "Tern", "a-z U+4E00-9FFF U+AC00-D7A3")
    for (list, message) in [
      (" ", "Type at least one character."),
      ("abc", "Tern already has all of that."),
      ("U+20000-2A6DF", "A font can have up to 65,535 characters."),
      ("U+12G", "“U+12G” isn’t a code such as U+014B, or a range such as U+0400-045F."),
    ] {
      expect admin.send(Server.releases.add(tern, list)) fails e and e.message == message
    }

    expect admin.send(Server.releases.take_out(tern, "a")) fails e
      and e.message == "That has already been published."
    admin.send(Server.releases.add(tern, "ŋ"))
    expect admin.send(Server.releases.publish(tern, Seen.of(['ŋ']), "1.0 ", "")) fails e
      and e.message == "That version has already been published."
  })
}

test "an accent that would join the letter before it is refused, until there's a space" {
  play(() => {
    admin = signed_in("admin")
    (tern, wren) = (new_font(admin, "Tern"), new_font(admin, "Wren"))
    admin.send(Server.releases.add(tern, "a"))
    expect admin.send(Server.releases.add(tern, "xyz\u{301}")) fails e
      and e.message
        == "U+007A and U+0301 would join. Put a space between them, or type the joined letter."
    expect next_release(admin, tern) == "a"

    admin.send(Server.releases.add(tern, "xyz \u{301}"))
    admin.send(Server.releases.add(wren, "\u{301}\u{327}"))
    expect next_release(admin, tern) == "axyz\u{301}"
      and next_release(admin, wren) == "\u{301}\u{327}"
  })
}

test "a list that's refused changes nothing, wherever it's typed" {
  play(() => {
    admin = signed_in("admin")
    tern = published_font(admin, "Tern", "a-m")
    admin.send(Server.releases.add(tern, "x"))
    (mistake, words) = each(("z\u{301}", "U+007A and U+0301"), ("0-9, A-z, ŋ", "“A-z”"))
    for call in [
      Server.releases.add(tern, "y {mistake}"),
      Server.releases.take_out(tern, "x {mistake}"),
      Server.releases.strike(tern, "a {mistake}"),
      Server.declines.add(tern, "y {mistake}", "No."),
    ] {
      expect admin.send(call) fails e and e.message.contains(words)
    }

    expect next_release(admin, tern) == "x" and admin.send(Server.declines.list(tern)).is_empty()
    expect admin.send(Server.catalog.list())[0].character_count == 13
  })
}

test "striking two runs with a comma between them leaves the comma and the hyphen" {
  play(() => {
    admin = signed_in("admin")
    tern = published_font(admin, "Tern", "A-Z a-z , -")
    admin.send(Server.releases.strike(tern, "a-c, x-z"))
    expect spelled(admin.send(Server.catalog.one(tern)).releases[0].struck) == "abcxyz"
  })
}

test "a font's limit counts what's published and what's gathered" {
  play(() => {
    admin = signed_in("admin")
    tern = published_font(admin, "Tern", "U+F0000-FFFFC")  // 65,533 characters
    admin.send(Server.releases.add(tern, "a"))
    admin.send(Server.releases.add(tern, "ab"))
    expect admin.send(Server.releases.add(tern, "c")) fails e
      and e.message == "A font can have up to 65,535 characters."
    expect next_release(admin, tern) == "ab"
  })
}

test "a designer publishes only the characters that they saw" {
  play(() => {
    admin = signed_in("admin")
    tern = published_font(admin, "Tern")
    admin.send(Server.releases.add(tern, "ŋŊ"))
    expect admin.send(Server.releases.publish(tern, Seen.of(['ŋ']), "1.1", "")) fails e
      and e.message.starts_with("The next release has changed")
    expect next_release(admin, tern) == "Ŋŋ"
  })
}

test "of two designers who publish at once, one succeeds" {
  play(() => {
    designers = [signed_in("admin"), invited("dee", :designer).0]
    tern = published_font(designers[0], "Tern")
    designers[0].send(Server.releases.add(tern, "ŋ"))
    replies = tasks.map_index(2, i => {
      designers[i].post_call(Server.releases.publish(tern, Seen.of(['ŋ']), "2.{i}", ""))
    })

    expect replies.count(reply => reply.status() == 200) == 1
    expect replies.count(reply => reply.contains("Someone may have just done it.")) == 1
  })
}

test "a customer can't see, change or publish the next release" {
  play(() => {
    (admin, ann) = (signed_in("admin"), joined("ann"))
    tern = published_font(admin, "Tern")
    admin.send(Server.releases.add(tern, "ŋ"))
    expect ann.send(Server.releases.next(tern)) fails e and e.kind is :forbidden
    for call in [
      Server.releases.add(tern, "é"),
      Server.releases.take_out(tern, "ŋ"),
      Server.releases.publish(tern, Seen.of(['ŋ']), "2", ""),
    ] {
      expect ann.send(call) fails e and e.kind is :forbidden
    }
  })
}

// ## Through the page

test "a designer adds a font, types its characters and publishes them" with test_tabs {
  play(() => {
    tab = signed_in("admin").open_tab("/")
    tab.click("New font")
    tab.type("Name", "Tern")
    tab.click("Add font")
    tab.type("Characters to add", "a-c b U+301")
    expect tab.texts(css(".list-preview .tile")) == ["a", "b", "c", "◌\u{301}"]
    tab.click("Add to the release")
    tab.click("Take out b")
    tab.click("Publish 3 characters")
    expect tab.value("Version") == "1.0"
    tab.click("Publish")
    tab.click("Characters")
    expect tab.texts(css(".character-map .tile")) == ["a", "c", "◌\u{301}"]

    tab.type("Characters to add", "A-z")
    tab.click("Add to the release")
    expect tab.has_text(css(".next-release form"), "“A-z” isn’t a run.")
    tab.type("Characters to add", "a–e,")
    expect tab.texts(css(".list-preview .tile")) == ["b", "d", "e"]
    tab.type("Characters to add", "a-e")
    expect tab.texts(css(".list-preview .tile")) == ["b", "d", "e"]
    tab.click("Add to the release")
    tab.click("take them all out")
    tab.click("Take out")
    expect tab.count(css(".gathered .tile")) == 0
  })
}

test "the next release's list is copied, and gives another font just those characters"
    with test_tabs {
  play(() => {
    admin = signed_in("admin")
    (tern, wren) = (published_font(admin, "Tern", "A-Z a-z"), new_font(admin, "Wren"))
    admin.send(Server.releases.add(tern, ", - 0 9 ŋ U+0301 U+2126 U+FEFF U+0400-047F"))
    tab = admin.open_tab("/desk/{tern}")
    tab.click("Copy the list")
    list = tab.copied() else panic("it was copied")

    tab.visit("/desk/{wren}")
    tab.type("Characters to add", list)
    expect tab.is_visible("That’s 136 characters:")
    tab.click("Add to the release")
    cyrillic = spelled(List.filled_by(128, i => Char(0x400 + i)))
    expect next_release(admin, wren) == ",-09ŋ\u{301}{cyrillic}\u{2126}\u{feff}"
  })
}

test "a release is published once, whatever the network does" with test_tabs {
  play(() => {
    admin = signed_in("admin")
    tern = published_font(admin, "Tern")
    admin.send(Server.releases.add(tern, "ŋ"))
    tab = admin.open_tab("/desk/{tern}")
    tab.click("Publish 1 character")
    tab.set_network(each(:lost_request(1), :lost_reply(1), :repeat(5s)))
    tab.click("Publish")
    wait(45s)
    expect admin.send(Server.catalog.one(tern)).releases.map(it => it.version) == ["1.1", "1.0"]
    expect tab.count(css("dialog")) == 0
  })
}

test "striking a character that was listed by mistake reopens its requests" with test_tabs {
  play(() => {
    (admin, ann) = (signed_in("admin"), joined("ann"))
    tern = published_font(admin, "Tern")
    id = ask(ann, tern, "ŋéa")
    release(admin, tern, "ŋé")
    expect ann.send(Server.releases.strike(tern, "ŋ")) fails e and e.kind is :forbidden

    tab = admin.open_tab("/desk/{tern}?tab=releases")
    tab.click("Correct the list")
    tab.type("Characters to strike", "ø")
    tab.click("Strike")
    expect tab.is_visible("Tern doesn’t list any of that.")
    tab.type("Characters to strike", "ŋ")
    tab.click("Strike")
    expect tab.texts(css(".timeline .tile-declined")) == ["ŋ"]
    expect tab.texts(css(".stats dd")) == ["1", "0", "27"]
    expect ann.send(Server.requests.one(id)).progress.missing == ['ŋ']

    release(admin, tern, "ŋ")
    deliveries = ann.send(Server.requests.one(id)).progress.deliveries
    expect deliveries.map(it => "{it.version} {spelled(it.characters)}") == ["1.2 ŋ", "1.1 é"]
  })
}
