// A customer's screens, read back against answers that were worked out by hand.
import test_tabs { css, open_tab }
import server/scenarios { becomes_true, wait }
import ../share/characters { white_space }
import ./declines
import ./helpers { ask, join_by_form, joined, published_font, release, signed_in }
import ./main { play }
import ./releases
import ./requests

with scenarios, test_tabs

test "a newcomer sees what's missing as they type, and sends a request" {
  play(() => {
    admin = signed_in("admin")
    _ = (published_font(admin, "Alder", "a-z ŋ"), published_font(admin, "Tern", "a-z"))
    tab = open_tab("/")
    join_by_form(tab, "ann")
    tab.click("New request")
    tab.type("Your text", "ŋa")
    expect tab.is_visible("Alder can already set all of this")

    tab.type("Font", "Tern")
    tab.type("Your text", "Ŋŋa e\u{323}\u{301}ko")
    expect tab.is_visible("Tern is missing 4 characters")
    expect tab.texts(css(".preview .tile")) == ["Ŋ", "ŋ", "◌\u{301}", "ẹ"]
    tab.type("What it’s for", "Signs")
    tab.click("Send request")
    expect tab.texts(css(".missing-list code")) == ["U+014A", "U+014B", "U+0301", "U+1EB9"]
    expect tab.texts(css(".galley mark")) == ["Ŋŋ", "ẹ\u{301}"]
  })
}

test "the preview agrees with the request, whatever was struck, gathered or declined" {
  play(() => {
    (admin, ann) = (signed_in("admin"), joined("ann"))
    tern = published_font(admin, "Tern", "a-z ð þ U+0301")
    release(admin, tern, "ŋ")
    admin.send(Server.releases.strike(tern, "ð þ"))
    release(admin, tern, "þ")
    admin.send(Server.releases.add(tern, "ø"))
    admin.send(Server.declines.add(tern, "ж", "No Cyrillic."))

    // A designer can see the next release, but their preview mustn't count it.
    tab = each(ann, admin).open_tab("/requests/new")
    tab.type("What it’s for", "Signs")
    tab.paste("Your text", "Ŋŋ{white_space}ðþ øж e\u{301}\u{200c}\u{feff}")
    expected: List<Text> = ["é", "ð", "ø", "Ŋ", "ж", "ZWNJ", "BOM"]
    expect tab.texts(css(".preview .tile")) == expected
    tab.click("Send request")
    expect tab.texts(css(".missing-list .tile")) == expected
    tab.click("Edit")
    expect tab.texts(css(".preview .tile")) == expected
    tab.type("Your text", "ŋđ")
    expect tab.texts(css(".preview .tile")) == ["đ"]
  })
}

test "a twin that the font has isn't missing, and doesn't stand in for its lookalike" {
  play(() => {
    _ = published_font(signed_in("admin"), "Tern", "U+2126 U+0958")
    (text, missing, status) = each(
      ("\u{2126} \u{958}", "", "Fulfilled"),
      ("\u{3a9}", "\u{3a9}", "Open"),
      ("\u{2126}\u{301}", "◌\u{301}", "Open"),
    )
    marked = if missing.is_empty() { "" } else { text }

    tab = joined("ann").open_tab("/requests/new")
    tab.type("What it’s for", "Signs")
    tab.paste("Your text", text)
    expect tab.is_visible("Tern can already set all of this") == missing.is_empty()
    expect tab.texts(css(".preview .tile")).join("") == missing
    expect tab.texts(css(".galley")) == [text] and tab.texts(css("mark")).join("") == marked

    tab.click("Send request")
    expect tab.texts(css(".badge")) == [status]
    expect tab.texts(css(".missing-list .tile")).join("") == missing
    expect tab.texts(css(".galley")) == [text] and tab.texts(css("mark")).join("") == marked
  })
}

test "a customer watches their missing list shrink" {
  play(() => {
    (admin, ann) = (signed_in("admin"), joined("ann"))
    tern = published_font(admin, "Tern")
    tab = ann.open_tab("/requests/{ask(ann, tern, "čáŋa čá")}")
    expect tab.is_visible("3 characters still missing") and tab.is_visible("0 of 3 released")

    release(admin, tern, "ø")
    release(admin, tern, "áŋé")
    admin.send(Server.releases.add(tern, "č"))
    expect becomes_true(15s, () => tab.is_visible("2 of 3 released"))
    expect ["value", "max"].map(name => tab.attribute(css("progress"), name))
      == [some("2"), some("3")]
    expect tab.texts(css(".missing-list .tile")) == ["č"]
    expect tab.texts(css(".timeline h3")) == ["Version 1.2 brought 2 characters", "Requested"]
    expect tab.texts(css(".timeline .tile")) == ["á", "ŋ"] and tab.texts(css(".badge")) == ["Open"]

    release(admin, tern, "č")
    expect becomes_true(15s, () => tab.is_visible("Tern has every character in this text."))
    expect tab.texts(css(".badge")) == ["Fulfilled"] and tab.count(css("mark")) == 0
  })
}

test "a customer's list has their own requests, with the fulfilled ones last" {
  play(() => {
    (admin, ann) = (signed_in("admin"), joined("ann"))
    tern = published_font(admin, "Tern")
    _ = (ask(ann, tern, "ŋé", "Old"), ask(joined("bo"), tern, "ø", "Bo's"))
    wait(1s)
    _ = (ask(ann, tern, "é", "Done"), ask(ann, tern, "ðþ", "New"))
    release(admin, tern, "é")

    tab = ann.open_tab("/")
    expect tab.texts(css(".card h2")) == ["New", "Old", "Done"]
    expect tab.texts(css(".tile-missing")) == ["ð", "þ", "ŋ"]
    expect tab.texts(css(".meter")) == ["0 of 2 released", "1 of 2 released", "1 of 1 released"]
  })
}

test "a customer edits a request, but not to a blank or a book, and then withdraws it" {
  play(() => {
    ann = joined("ann")
    tab = ann.open_tab("/requests/{ask(ann, published_font(signed_in("admin"), "Tern"), "ŋa")}")
    tab.click("Edit")
    tab.type("Your text", "")
    tab.paste("Your text", each("\u{a0}\u{3000}", "a".repeat(5_001)))
    tab.click("Save")
    expect tab.is_visible("Paste the text that you need to set, up to 5,000 characters.")
    tab.type("Your text", "na")
    tab.click("Save")
    expect tab.is_visible("The font already had all that this needs.")

    tab.click("Withdraw")
    tab.click("Withdraw it")
    expect tab.address() == "/requests" and ann.send(Server.requests.mine()).is_empty()
  })
}

const too_long = "This text is too long. A request can have up to 5,000 characters."

test "a book gets a message in place of the preview, and is neither cut nor saved" {
  set_time_limit(2m)
  play(() => {
    _ = published_font(signed_in("admin"), "Tern", "A-Z a-z")
    ann = joined("ann")
    tab = ann.open_tab("/requests/new")
    expect tab.has_text(css("form"), "5,000 characters")

    sentence = "Все люди рождаются свободными и равными. "
    book = Text.from_chars(sentence.repeat(25_000).chars.list()[..1_000_000])
    tab.type("What it’s for", "A novel")
    for text in [copy book, "ж".repeat(5_001)] {
      tab.type("Your text", "")
      tab.paste("Your text", text)
      expect tab.texts(css(".preview")) == [too_long]
      tab.click("Send request")
      wait(1s)
      expect tab.value("Your text") == text and ann.send(Server.requests.mine()).is_empty()
    }

    tab.type("Your text", "")
    tab.paste("Your text", "ж".repeat(5_000))
    expect tab.is_visible("Tern is missing 1 character")
    tab.click("Send request")
    tab.click("Edit")
    expect tab.has_text(css("form"), "5,000 characters")
    tab.paste("Your text", book)
    expect tab.texts(css(".preview")) == [too_long]
  })
}

test "the limit counts characters, and a text within it keeps its direction" {
  play(() => {
    _ = published_font(signed_in("admin"), "Tern")
    tab = joined("ann").open_tab("/requests/new")
    tab.paste("Your text", "א" + "😀".repeat(4_999))
    expect tab.is_visible("Tern is missing 2 characters")
    expect tab.attribute("Your text", "dir") == "auto"

    tab.type("Your text", "")
    tab.paste("Your text", " ".repeat(5_001))
    expect tab.texts(css(".preview")) == [too_long]
  })
}

test "the limit counts a letter and its accent as they were typed, before they're composed" {
  play(() => {
    _ = published_font(signed_in("admin"), "Tern", "A-Z a-z")
    ann = joined("ann")
    tab = ann.open_tab("/requests/new")
    tab.type("What it’s for", "Signs")
    tab.paste("Your text", "e\u{301}".repeat(2_501))
    expect tab.texts(css(".preview")) == [too_long]
    tab.click("Send request")
    wait(1s)
    expect ann.send(Server.requests.mine()).is_empty()

    tab.type("Your text", "")
    tab.paste("Your text", "e\u{301}".repeat(2_500))
    expect tab.is_visible("Tern is missing 1 character")
    tab.click("Send request")
    expect ann.send(Server.requests.mine()).map(it => it.progress.missing) == [['é']]
  })
}

test "a request is made once, whatever the network does" {
  play(() => {
    _ = published_font(signed_in("admin"), "Tern")
    ann = joined("ann")
    tab = ann.open_tab("/requests/new")
    tab.type("What it’s for", "Signs")
    tab.type("Your text", "ŋa")
    tab.set_network(each(:lost_request(1), :lost_reply(1), :repeat(5s)))
    tab.click("Send request")
    wait(45s)
    expect ann.send(Server.requests.mine()).map(it => "/requests/{it.id}") == [tab.address()]
  })
}
