import calls { Seen }
import test_tabs { BrowserTab, css, open_tab }
import server/scenarios { TestClient, anonymous, becomes_true, checkpoint }
import ./helpers { ask, id_of, invited, joined, mailed_code, published_font, signed_in }
import ./main { play }
import ./people
import ./requests
import ./reset

test "an admin invites a designer, demotes them, and disables them" with scenarios, test_tabs {
  play(() => {
    (office, since) = (signed_in("admin").open_tab("/account"), checkpoint())
    office.click("People")
    office.type("Their name", "ann")
    office.type("Their email", "ann@example.com")
    office.type("Their role", "designer")
    office.click("Invite")
    anonymous().send(Server.reset.set_password(mailed_code("ann", since), "a-password"))

    ann = signed_in("ann")
    expect ann.send(Server.people.list()).size == 2
    office.click("Make ann@example.com customer")
    expect ann.send(Server.people.list()) fails e and e.kind is :forbidden
    office.click("Disable ann@example.com")
    expect ann.send(Server.people.list()) fails e and e.kind is :signed_out
  })
}

test "designers can't give a role, or change their equals or an admin" with scenarios {
  play(() => {
    ((ann, _), _) = (invited("ann", :designer), invited("bo", :designer))
    inviting = Server.people.invite("cy", "cy@example.com", :designer)
    expect ann.send(inviting) fails e and e.kind is :forbidden
    for person in ann.send(Server.people.list()) {
      expect ann.send(Server.people.set_disabled(person.id, true)) fails e and e.kind is :forbidden
    }
  })
}

test "an admin can disable another, even the first, but not themselves" with scenarios {
  play(() => {
    ((ann, ann_id), first) = (invited("ann", :admin), signed_in("admin"))
    ann.send(Server.people.set_disabled(id_of(ann, "admin"), true))
    expect first.send(Server.people.list()) fails e and e.kind is :signed_out
    expect ann.send(Server.people.set_disabled(ann_id, true)) fails e and e.kind is :forbidden
  })
}

// Gives each row as its address and its number of requests.
fn counts_on(tab: BrowserTab) -> List<Text> {
  (emails, counts) = (tab.texts(css(".person small")), tab.texts(css(".people .number")))
  List.filled_by(emails.size, i => "{emails[i].cut('@').0} {counts[i]}")
}

test "staff see how many requests each account has, in all fonts and even if it's disabled"
    with scenarios, test_tabs {
  play(() => {
    (admin, (dee, _)) = (signed_in("admin"), invited("dee", :designer))
    (ann, bo) = (joined("ann"), joined("bo"))
    (tern, alder) = (published_font(admin, "Tern"), published_font(admin, "Alder"))
    (id, _, _) = (ask(ann, tern, "ŋ"), ask(ann, tern, "plain"), ask(ann, alder, "ŋ"))
    tab = each(admin, dee).open_tab("/people")
    expect counts_on(tab) == ["admin 0", "dee 0", "ann 3", "bo 0"]

    ann.send(Server.requests.withdraw(id, Seen.of(ann.send(Server.requests.one(id)).details)))
    expect becomes_true(15s, () => counts_on(tab) == ["admin 0", "dee 0", "ann 2", "bo 0"])
    tab.click("Disable ann@example.com")
    expect tab.is_visible("Enable ann@example.com")
    expect counts_on(tab) == ["admin 0", "dee 0", "ann 2", "bo 0"]

    expect bo.send(Server.people.list()) fails e and e.kind is :forbidden
    expect not bo.open_tab("/people").received_text().contains("ann@example.com")
  })
}

test "accounts sort by their number of requests, and stay so as they're disabled"
    with scenarios, test_tabs {
  play(() => {
    admin = signed_in("admin")
    tern = published_font(admin, "Tern")
    for (name, count) in [("ann", 2), ("bo", 10), ("cy", 1)] {
      customer = joined(name)
      for number in 0..count { _ = ask(customer, tern, "{number}") }
    }

    tab = admin.open_tab("/people")
    tab.click("Requests")
    expect counts_on(tab) == ["admin 0", "cy 1", "ann 2", "bo 10"]
    tab.click("Requests")
    tab.click("Disable bo@example.com")
    expect counts_on(tab) == ["bo 10", "ann 2", "cy 1", "admin 0"]
  })
}
