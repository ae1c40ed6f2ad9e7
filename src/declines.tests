import test_tabs { css }
import server/scenarios { TestClient, becomes_true }
import ./helpers { ask, busy_font, joined, published_font, ranking_on, release, signed_in }
import ./main { play }
import ./progress { Status }
import ./requests

with scenarios

fn status(customer: TestClient, id: Str) -> Status {
  customer.send(Server.requests.one(id)).progress.status
}

test "a declined character stays missing until it's published" {
  play(() => {
    (admin, ann) = (signed_in("admin"), joined("ann"))
    tern = published_font(admin, "Tern")
    id = ask(ann, tern, "ŋé")
    admin.send(Server.declines.add(tern, "ŋ", "No room."))
    expect status(ann, id) is :partly_declined
    release(admin, tern, "é")
    admin.send(Server.releases.add(tern, "ŋ"))
    expect status(ann, id) is :declined

    release(admin, tern, "ŋ")
    expect status(ann, id) is :fulfilled and admin.send(Server.declines.list(tern)).is_empty()
  })
}

test "a customer reads the reasons for their own characters, and no others" with test_tabs {
  play(() => {
    (admin, ann) = (signed_in("admin"), joined("ann"))
    tern = published_font(admin, "Tern")
    tab = ann.open_tab("/requests/{ask(ann, tern, "ŋa жя")}")
    admin.send(Server.declines.add(tern, "а-я", "We don’t draw Cyrillic."))
    admin.send(Server.declines.add(tern, "☃", "No snowmen."))
    admin.send(Server.declines.add(published_font(admin, "Alder"), "ŋ", "Not in Alder."))
    expect becomes_true(15s, () => tab.texts(css(".badge")) == ["Partly declined"])
    expect tab.texts(css(".reason .tile")) == ["ж", "я"]
    expect tab.texts(css(".reason blockquote")) == ["We don’t draw Cyrillic."]
    expect tab.texts(css(".missing-list .tile-missing")) == ["ŋ"]
    expect not tab.received_text().contains("snowmen")

    admin.send(Server.declines.add(tern, "ŋ", "No room."))
    expect becomes_true(15s, () => tab.texts(css(".badge")) == ["Declined"])
    expect tab.texts(css(".reason blockquote")) == ["We don’t draw Cyrillic.", "No room."]
  })
}

test "a declined character leaves the ranking, and still keeps others from completing"
    with test_tabs {
  play(() => {
    admin = signed_in("admin")
    tern = busy_font(admin)
    admin.send(Server.declines.add(tern, "á ø", "Not this year."))
    tab = admin.open_tab("/desk/{tern}")
    expect ranking_on(tab) == ["ŋ 1 2 1", "č 0 2 2", "đ 0 1 1"]
    expect tab.texts(css(".stats dd")) == ["5", "1", "26"]
    tab.click("Desk")
    expect tab.texts(css(".card:last-child .tile")) == ["ŋ", "č", "đ"]
  })
}

test "a designer who is behind can't undo or contradict a colleague" {
  play(() => {
    admin = signed_in("admin")
    tern = published_font(admin, "Tern")
    admin.send(Server.releases.add(tern, "é"))
    admin.send(Server.declines.add(tern, "ŋ", "First."))
    expect admin.send(Server.declines.add(tern, "aŋ", "Second.")) fails e
      and e.message == "That has already been published or declined."
    expect admin.send(Server.declines.add(tern, "éø", "Second.")) fails e
      and e.message == "Some of that is in the next release. Take it out first."

    reconsidering =
      Server.declines.reconsider(tern, Seen.of(Decision { characters: ['ŋ'], reason: "First." }))
    admin.send(reconsidering)
    expect admin.send(reconsidering) fails e and e.message == "That’s no longer declined."
    admin.send(Server.declines.add(tern, "ŋ", "Second."))
    expect admin.send(reconsidering) fails e and e.code == "changed_elsewhere"
  })
}

test "a customer can't list, add or lift declines" {
  play(() => {
    (admin, ann) = (signed_in("admin"), joined("ann"))
    tern = published_font(admin, "Tern")
    admin.send(Server.declines.add(tern, "ŋ", "No."))
    seen = Seen.of(admin.send(Server.declines.list(tern))[0].decision)
    expect ann.send(Server.declines.list(tern)) fails e and e.kind is :forbidden
    expect ann.send(Server.declines.add(tern, "é", "No.")) fails e and e.kind is :forbidden
    expect ann.send(Server.declines.reconsider(tern, seen)) fails e and e.kind is :forbidden
  })
}

test "a designer declines from the ranking, gives a reason, and later reconsiders" with test_tabs {
  play(() => {
    admin = signed_in("admin")
    tab = admin.open_tab("/desk/{busy_font(admin)}")
    tab.click("Decline č")
    tab.type("Characters to decline", "{tab.value("Characters to decline")} đ")
    tab.type("Reason", " \u{a0}")
    tab.click("Decline")
    expect tab.is_visible("Give a reason, in up to 500 characters.")
    tab.type("Reason", "Not yet.")
    tab.click("Decline")
    expect ranking_on(tab) == ["ŋ 1 2 1", "ø 1 1 1", "á 0 4 2"]

    tab.click("Declined")
    expect tab.texts(css(".reason .tile")) == ["č", "đ"]
    expect tab.texts(css(".reason small")) == ["Admin, Mar 1, 2027 · holds back 3 requests"]
    tab.click("Reconsider “Not yet.”")
    expect tab.is_visible("No character has been declined.")
    tab.click("Most wanted")
    expect ranking_on(tab).size == 5
  })
}

test "adding a request to the next release leaves out what was declined" with test_tabs {
  play(() => {
    admin = signed_in("admin")
    tern = published_font(admin, "Tern")
    admin.send(Server.declines.add(tern, "ŋ", "No room."))
    admin.open_tab("/requests/{ask(joined("ann"), tern, "ŋé")}").click("Add to the next release")
    expect admin.send(Server.releases.next(tern)).characters == ['é']
  })
}

test "a designer is warned of a declined character in the next release" with test_tabs {
  play(() => {
    admin = signed_in("admin")
    tern = published_font(admin, "Tern")
    admin.send(Server.declines.add(tern, "ŋø", "No."))
    admin.send(Server.releases.add(tern, "ŋé"))
    expect admin.open_tab("/desk/{tern}").texts(css(".overruled .tile")) == ["ŋ"]
  })
}
