// The designers' screens, read back against answers that were worked out by hand.
import test_tabs { BrowserTab, css, role }
import server/scenarios { TestClient, becomes_true }
import ./declines
import ./helpers {
  ask, busy_font, invited, joined, new_font, published_font, ranking_on, release, signed_in,
  spelled,
}
import ./main { play }
import ./people
import ./releases

with scenarios, test_tabs

test "the ranking puts completing before helping, and follows each release" {
  play(() => {
    admin = signed_in("admin")
    tern = busy_font(admin)
    tab = admin.open_tab("/desk/{tern}")
    expect ranking_on(tab) == ["ŋ 1 2 1", "ø 1 1 1", "á 0 4 2", "č 0 2 2", "đ 0 1 1"]
    expect tab.texts(css(".placed .number")) == ["1", "2", "3", "4", "5"]
    expect tab.texts(css(".stats dd")) == ["6", "1", "26"]

    release(admin, tern, "áø")
    expect becomes_true(15s, () => ranking_on(tab) == ["č 2 2 2", "ŋ 2 2 1", "đ 1 1 1"])
    expect tab.texts(css(".stats dd")) == ["5", "2", "28"]
  })
}

test "a designer plans a release from the ranking" {
  play(() => {
    admin = signed_in("admin")
    tab = admin.open_tab("/desk/{busy_font(admin)}")
    tab.click("Add á")
    tab.click("Add ŋ")
    expect tab.is_visible("It would complete 2 requests.")
    expect ranking_on(tab).size == 5 and tab.count(css(".wanted .badge")) == 2

    tab.click("Look past the next release")
    expect ranking_on(tab) == ["č 2 2 2", "ø 1 1 1", "đ 1 1 1"]
  })
}

test "the desk sums up each font" {
  play(() => {
    admin = signed_in("admin")
    admin.send(Server.releases.add(busy_font(admin), "ŋŊ"))
    _ = new_font(admin, "Wren")
    tab = admin.open_tab("/")
    expect tab.texts(css(".card hgroup p")) == ["Version 1.0", "Version 1.0", "Not published yet"]
    expect tab.texts(css(".card .tile")) == ["đ", "ŋ", "ø", "á", "č", "đ"]
    expect tab.texts(css(".card footer"))
      == ["1 request waiting", "6 requests waiting", "No requests waiting"]
    expect tab.texts(css(".card .badge")) == ["2 unreleased"]
  })
}

test "a ranking of thousands says that it's cut short" {
  play(() => {
    admin = signed_in("admin")
    tern = published_font(admin, "Tern")
    han = List.filled_by(1_200, i => Char.of(u32(0x4e00 + i)) else never)
    _ = ask(joined("ann"), tern, spelled(han))
    expect admin.open_tab("/desk/{tern}").is_visible("These are the first 1,000 of 1,200.")
    expect admin.send(Server.desk.fonts())[0].most_wanted == han[..6]
  })
}

test "a customer can't open the desk" {
  play(() => {
    (tern, ann) = (published_font(signed_in("admin"), "Tern"), joined("ann"))
    expect ann.send(Server.desk.fonts()) fails e and e.kind is :forbidden
    expect ann.send(Server.desk.totals(tern)) fails e and e.kind is :forbidden
    expect ann.send(Server.desk.wanted(tern, false)) fails e and e.kind is :forbidden
    expect not ann.open_tab("/").is_visible("Desk")
  })
}

test "sets are suggested, unless they're in the next release or partly declined" {
  play(() => {
    admin = signed_in("admin")
    tern = busy_font(admin)
    admin.send(Server.declines.add(tern, "đ", "No."))
    _ = ask(joined("cy"), tern, "č")
    tab = admin.open_tab("/desk/{tern}")
    expect tab.texts(css(".bundle .tile")) == ["á", "č", "á", "ŋ"]
    expect tab.texts(css(".bundle small"))
      == ["2 characters complete 3 requests", "2 characters complete 2 requests"]
    tab.click("Add á č")
    expect tab.texts(css(".gathered .tile")) == ["á", "č"]
    expect tab.texts(css(".bundle .tile")) == ["á", "ŋ"]
  })
}

test "a customer's requests don't count while their account is disabled" {
  play(() => {
    (admin, (spammer, spammer_id)) = (signed_in("admin"), invited("sam"))
    tern = published_font(admin, "Tern")
    _ = (ask(spammer, tern, "ŋa"), ask(spammer, tern, "ŋb"), ask(joined("ann"), tern, "ø"))
    admin.send(Server.people.set_disabled(spammer_id, true))
    tab = admin.open_tab("/desk/{tern}")
    expect ranking_on(tab) == ["ø 1 1 1"]

    admin.send(Server.people.set_disabled(spammer_id, false))
    expect becomes_true(15s, () => ranking_on(tab) == ["ŋ 2 2 1", "ø 1 1 1"])
  })
}

test "on a phone, all six sections can be read without scrolling sideways" with test_tabs {
  play(() => {
    admin = signed_in("admin")
    tab = admin.open_tab("/desk/{busy_font(admin)}")
    names: List<Text> = ["Most wanted", "Plan", "Requests", "Declined", "Characters", "Releases"]
    for width in [320, 390, 520] {
      tab.resize(width, 800)
      for name in names {
        tab.click(role(:tab, name))
        expect tab.texts(role(:tab)) == names
        expect tab.bounding_boxes(role(:tab))
          .all(it => it.x >= 0.0 and it.x + it.width <= F64(width))
        for part in [css("html"), css("[role=tablist]"), role(:tab)] {
          expect not tab.overflows_horizontally(part)
        }
      }
    }
  })
}
