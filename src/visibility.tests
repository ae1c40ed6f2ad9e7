// How characters that are hard to see are shown, copied and mailed, and where they don't count.
import json
import test_tabs { css }
import server/scenarios { checkpoint, wait }
import ./declines
import ./helpers { ask, busy_font, joined, mails_to, published_font, signed_in, tern_mail }
import ./main { play }
import ./releases
import ./requests

with scenarios, test_tabs

// ## Labels and codes

test "a character with no ink has a label in the next release, and is copied as its code" {
  play(() => {
    admin = signed_in("admin")
    tern = published_font(admin, "Tern", "A-Z a-z")
    admin.send(Server.releases.add(tern, "U+00AD U+2800 U+2801 U+1D159"))
    tab = admin.open_tab("/desk/{tern}")
    expect tab.texts(css(".gathered .tile")) == ["SHY", "2800", "⠁", "1D159"]
    expect tab.texts(css(".gathered .labeled")) == ["SHY", "2800", "1D159"]
    tab.click("Copy the list")
    expect tab.copied() == "U+00AD U+2800 ⠁ U+1D159"
  })
}

test "a character with no ink has a label in its request, and just its code in the mail" {
  play(() => {
    (admin, ann) = (signed_in("admin"), joined("ann"))
    tern = published_font(admin, "Tern", "A-Z a-z")
    tab = ann.open_tab("/requests/{ask(ann, tern, "a\u{2800}")}")

    since = checkpoint()
    admin.send(Server.declines.add(tern, "U+2800", "No braille."))
    wait(1m)
    expect mails_to("ann", since) == [tern_mail(["U+2800"], ["No braille."], 1)]
    expect tab.texts(css(".missing-list .labeled")) == ["2800"]
  })
}

test "only a character with no ink has a label, but more go by their code in a list and a mail" {
  play(() => {
    (admin, ann) = (signed_in("admin"), joined("ann"))
    tern = published_font(admin, "Tern", "A-Z a-z")
    text = "ŋ \u{301} \u{2126} \u{e000} \u{fffc} \u{13442}"
    _ = ask(ann, tern, text)
    admin.send(Server.releases.add(tern, text))
    tab = admin.open_tab("/desk/{tern}")
    expect tab.texts(css(".gathered .tile"))
      == ["ŋ", "◌\u{301}", "\u{2126}", "\u{e000}", "FFFC", "13442"]
    expect tab.texts(css(".gathered .labeled")) == ["FFFC", "13442"]
    tab.click("Copy the list")
    expect tab.copied() == "ŋ U+0301 U+2126 U+E000 U+FFFC U+13442"

    tab.click("take them all out")
    tab.click("Take out")
    since = checkpoint()
    admin.send(Server.declines.add(tern, text, "No room."))
    wait(1m)
    listed: List<Text> = ["ŋ U+014B", "U+0301", "U+2126", "U+E000", "U+FFFC", "U+13442"]
    expect mails_to("ann", since) == [tern_mail(listed, ["No room."], 1)]
  })
}

// ## Titles and reasons

test "a title can't be just a blank braille cell or an accent, but can be just U+FFFC" {
  play(() => {
    _ = published_font(signed_in("admin"), "Tern", "A-Z a-z")
    ann = joined("ann")
    tab = ann.open_tab("/requests/new")
    (title, is_accepted) = each(("\u{2800}", false), ("\u{301}", false), ("\u{fffc}", true))
    tab.type("What it’s for", title)
    tab.type("Your text", "ŋ")
    tab.click("Send request")
    expect tab.is_visible("Say what it’s for, in up to 80 characters.") == not is_accepted
    expect ann.send(Server.requests.mine()).any(it => it.details.title == title) == is_accepted
  })
}

test "a request can't be listed with a title that nobody can see" {
  play(() => {
    (ann, tern) = (joined("ann"), published_font(signed_in("admin"), "Tern"))
    for (title, status) in [("\u{3164}", 400), ("\u{200f}שלט", 200)] {
      body = json.fill(`{"font_id": ?, "details": {"title": ?, "text": "ŋa"}}`, tern, title)
      expect ann.post("/_calls/requests/ask", body).status() == status
    }
  })
}

test "a reason that can't be seen is refused, by the form and by the server" {
  play(() => {
    admin = signed_in("admin")
    tern = busy_font(admin)
    tab = admin.open_tab("/desk/{tern}")
    tab.click("Decline č")
    tab.type("Reason", "\u{200b}")
    tab.click("Decline")
    expect tab.is_visible("Give a reason, in up to 500 characters.")

    for (reason, status) in [("\u{200b}", 400), ("\u{200b}No.", 200)] {
      body = json.object().text("font_id", tern).text("list", "č").text("reason", reason).finish()
      expect admin.post("/_calls/declines/add", body).status() == status
    }

    expect admin.send(Server.declines.list(tern)).map(it => it.decision.reason) == ["\u{200b}No."]
  })
}
