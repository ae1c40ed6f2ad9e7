// The example in README.md, step by step. If this has to change, so does that.
import test_tabs { css, open_tab }
import server/scenarios { checkpoint, wait }
import ./helpers { join_by_form, mails_to, ranking_on, sign_in_by_form }
import ./main { play }

with scenarios, test_tabs

test "the screens say what README.md's example says that they do" {
  play(() => {
    desk = open_tab("/")
    sign_in_by_form(desk, "admin", "a-password")
    desk.click("New font")
    desk.type("Name", "Tern")
    desk.click("Add font")
    desk.type("Characters to add", "A-Z a-z")
    desk.click("Add to the release")
    desk.click("Publish 52 characters")
    expect desk.value("Version") == "1.0"
    desk.click("Publish")
    expect desk.is_visible("No character is waiting to be drawn.")

    ann = open_tab("/", browser: "private")
    join_by_form(ann, "ann")
    for (title, text, preview) in [
      ("Menu", "café", "Tern is missing 1 character"),
      ("Poster", "señoría", "Tern is missing 2 characters"),
      ("Map", "cañón", "Tern is missing 2 characters"),
    ] {
      ann.click("My requests")
      ann.click("New request")
      ann.type("What it’s for", title)
      ann.type("Your text", text)
      expect ann.is_visible(preview)
      ann.click("Send request")
    }

    wait(2s)
    expect ranking_on(desk) == ["é 1 1 1", "ñ 0 2 1", "í 0 1 1", "ó 0 1 1"]

    since = checkpoint()
    desk.click("Add é")
    expect desk.is_visible("It would complete 1 request.")
    desk.click("Publish 1 character")
    expect desk.value("Version") == "1.1"
    desk.click("Publish")
    expect ranking_on(desk) == ["ñ 0 2 1", "í 0 1 1", "ó 0 1 1"]

    ann.click("My requests")
    expect ann.texts(css(".card h2")) == ["Map", "Poster", "Menu"]
    expect ann.texts(css(".badge")) == ["Open", "Open", "Fulfilled"]
    ann.click("Menu")
    expect ann.is_visible("Tern has every character in this text.")
    wait(1m)
    expect mails_to("ann", since).map(lines => copy lines[0])
      == ["Tern 1.1 is out, and fulfills 1 of your requests."]
  })
}
