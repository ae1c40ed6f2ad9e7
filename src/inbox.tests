import test_tabs { BrowserTab, css }
import server/scenarios { wait }
import ./helpers { ask, busy_font, joined, published_font, release, signed_in }
import ./main { play }

with scenarios, test_tabs

fn titles(tab: BrowserTab) -> List<Text> {
  wait(1s)
  tab.texts(css(".row-link"))
}

test "a designer searches and sorts a font's requests" {
  play(() => {
    admin = signed_in("admin")
    tab = admin.open_tab("/desk/{busy_font(admin)}")
    tab.click("Requests")
    expect titles(tab) == ["List", "Poem", "Song", "Book", "Sign", "Map", "Menu"]
    expect tab.texts(css("tbody .badge"))[..2] == ["Fulfilled", "Open"]
    tab.click("Missing")
    expect titles(tab)[0] == "List" and titles(tab)[1..3].sorted() == ["Map", "Menu"]
    tab.click("Request")
    tab.type(css("input[type=search]"), "BO")
    expect titles(tab) == ["Book", "List", "Poem", "Song"]
    expect tab.texts(css("tbody .tile")) == ["á", "č", "á", "đ", "á", "č"]
  })
}

test "a designer goes from a character to its requests, and answers one" {
  play(() => {
    admin = signed_in("admin")
    tern = busy_font(admin)
    tab = admin.open_tab("/desk/{tern}")
    tab.click("Requests that lack č")
    expect titles(tab) == ["Song", "Book"]
    tab.click("Book")
    expect tab.texts(css(".galley")) == ["čá"] and tab.is_visible("From ann, for Tern")
    expect not tab.is_visible("Edit") and not tab.is_visible("Withdraw")

    tab.click("Decline…")
    expect tab.value("Characters to decline") == "á č"
    tab.click("Cancel")
    tab.click("Add to the next release")
    expect tab.address() == "/desk/{tern}" and tab.texts(css(".gathered .tile")) == ["á", "č"]
  })
}

test "requests are filtered by status, and come a page at a time, but not to a customer" {
  play(() => {
    (admin, ann) = (signed_in("admin"), joined("ann"))
    tern = published_font(admin, "Tern")
    for number in 1..=5 { _ = ask(ann, tern, "{number}", "No. {number}") }
    _ = ask(ann, tern, "a", "No. 0")
    query = Query { filter: "status:open", sort: "title", page: 2, page_size: 3 }
    found = admin.send(Server.inbox.list(tern, query))
    expect found.total == 5 and found.rows.map(row => row.title) == ["No. 4", "No. 5"]
    expect ann.send(Server.inbox.list(tern, query)) fails e and e.kind is :forbidden
  })
}

test "a designer's reason is kept while a colleague publishes part of the request" {
  play(() => {
    admin = signed_in("admin")
    tern = published_font(admin, "Tern")
    tab = admin.open_tab("/requests/{ask(joined("ann"), tern, "čá")}")
    tab.click("Decline…")
    tab.type("Reason", "Not yet.")
    release(admin, tern, "á")
    wait(15s)
    tab.click("Decline")
    expect tab.count(css("dialog")) == 0 and tab.texts(css(".badge")) == ["Declined"]
    expect tab.texts(css(".reason .tile")) == ["č"] and tab.is_visible("Not yet.")
  })
}
