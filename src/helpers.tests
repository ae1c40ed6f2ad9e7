// Every step that more than one file of scenes takes.
//
// `Server.FILE.NAME(…)` makes the call that the page would. A client's `send` sends it and returns
// the result, or fails as it would on the page. `post_call` returns the whole reply.
import calls { Seen }
import test_tabs { BrowserTab, css }
import server/scenarios {
  Checkpoint, Reply, TestClient, anonymous, as_user, becomes_true, checkpoint, last_as_reply,
}
import ../share/sample_text { SampleText }
import ./account
import ./font { FontDetails, FontName, Version }
import ./fonts
import ./people
import ./planning { Step }
import ./plans
import ./releases
import ./request { RequestDetails, Title }
import ./requests
import ./reset
import ./roles { Role }

// ## People

// The settings in `play` add an admin, who is `signed_in("admin")`.
pub fn signed_in(name: Str) -> TestClient {
  signing_in = Server.account.sign_in("{name}@example.com", "a-password")
  as_user(name).with_login(anonymous().post_call(signing_in))
}

pub fn joined(name: Str) -> TestClient {
  since = checkpoint()
  _ = post_join(name, none)
  as_user(name).with_login(post_join(name, mailed_code(name, since)))
}

pub fn post_join(name: Str, code: Text?) -> Reply {
  anonymous().post_call(Server.account.join(name, "{name}@example.com", "a-password", code))
}

// Returns someone whom the admin has invited, and their account's id.
pub fn invited(name: Str, role: Role = :customer) -> (TestClient, Text) {
  (admin, since) = (signed_in("admin"), checkpoint())
  admin.send(Server.people.invite(name, "{name}@example.com", role))
  anonymous().send(Server.reset.set_password(mailed_code(name, since), "a-password"))
  (signed_in(name), id_of(admin, name))
}

pub fn id_of(staff: TestClient, name: Str) -> Text {
  everyone = staff.send(Server.people.list())
  copy (everyone.first_where(it => it.email == "{name}@example.com") else panic("not listed")).id
}

pub fn join_by_form(tab: BrowserTab, name: Str) {
  tab.click("Create an account")
  tab.type("Email", "{name}@example.com")
  tab.type("Name", name)
  tab.type("Password", "a-password")
  since = checkpoint()
  tab.click("Join")
  tab.type("Code", mailed_code(name, since))
  tab.click("Join")
}

pub fn sign_in_by_form(tab: BrowserTab, name: Str, password: Str) {
  tab.type("Email", "{name}@example.com")
  tab.type("Password", password)
  tab.click("Sign in")
}

// ## Fonts and requests

// Adds a font that has no release yet, and returns its id.
pub fn new_font(designer: TestClient, name: FontName) -> Text {
  designer.send(Server.fonts.add(FontDetails { name }))
}

// Adds `list` to the font's next release, and publishes that as the version that's suggested.
pub fn release(designer: TestClient, font_id: Str, list: Str, notes: Str = "") {
  designer.send(Server.releases.add(font_id, list))
  next = designer.send(Server.releases.next(font_id))
  version = Version.of(next.suggested_version) else panic("no version was suggested")
  designer.send(Server.releases.publish(font_id, Seen.of(next.characters), version, notes))
}

pub fn published_font(designer: TestClient, name: FontName, list: Str = "a-z") -> Text {
  id = new_font(designer, name)
  release(designer, id, list)
  id
}

pub fn next_release(designer: TestClient, font_id: Str) -> Text {
  spelled(designer.send(Server.releases.next(font_id)).characters)
}

// Makes a request, and returns its id.
pub fn ask(customer: TestClient, font_id: Str, text: SampleText, title: Title = "Signs") -> Text {
  customer.send(Server.requests.ask(font_id, RequestDetails { title, text }))
}

pub fn withdraw(customer: TestClient, text: Str) {
  asked = customer.send(Server.requests.mine()).first_where(it => it.details.text == text)
    else panic("they asked")
  customer.send(Server.requests.withdraw(asked.id, Seen.of(asked.details)))
}

pub fn spelled(listed: [Char]) -> Text { listed.map(c => "{c}").join("") }

// ## The ranking and plans

// Returns the id of Tern, which has a to z. Its requests lack ø, ŋ, áŋ, áč, áč and áđ.
pub fn busy_font(designer: TestClient) -> Text {
  (tern, ann, bo) = (published_font(designer, "Tern"), joined("ann"), joined("bo"))
  for (title, text) in [("Menu", "øl øl øl"), ("Map", "eŋ"), ("Sign", "máŋ"), ("Book", "čá")] {
    _ = ask(ann, tern, text, title)
  }

  for (title, text) in [("Song", "áč"), ("Poem", "áđ"), ("List", "plain")] {
    _ = ask(bo, tern, text, title)
  }

  _ = ask(bo, published_font(designer, "Alder"), "đ", "Logo")
  tern
}

// Gives each row as its character, what it completes, what it helps and its customers.
pub fn ranking_on(tab: BrowserTab) -> List<Text> {
  (faces, cells) = (tab.texts(css(".wanted .tile")), tab.texts(css(".wanted .figure")))
  List.filled_by(faces.size, i => "{faces[i]} {cells[3 * i..3 * i + 3].join(" ")}")
}

pub const anns_texts: List<Text> = ["äö", "öä", "äöü", "åäö", "ñ", "ąęł", "ąęłż"]

// Returns the id of Tern, which has A to Z and a to z, and a request for each of the texts.
pub fn tern_with_requests(
  designer: TestClient,
  customer: TestClient,
  texts: [Text] = anns_texts,
) -> Text {
  tern = published_font(designer, "Tern", "A-Z a-z")
  for text in texts {
    _ = ask(customer, tern, SampleText.of(text) else panic("it's short"))
  }

  tern
}

// Gives each step as its characters and the requests that it completes.
pub fn written(listed: [Step]) -> Text {
  listed.map(step => "{spelled(step.characters)} {step.completes}").join(", ")
}

pub const look_again = "The plan has changed since you saw it. Look at it again."

// ## Mail

// Returns the code in the newest mail to them, which starts with that or with a link that ends in
// it.
pub fn mailed_code(name: Str, since: Checkpoint) -> Text {
  to_them: Text = "MAIL {name.lower_ascii()}@example.com"
  expect becomes_true(20s, () => not since.outgoing_calls(to_them).is_empty())
  line = copy last_as_reply(since.outgoing_calls(to_them)).body.lines()[0]
  Text(line.cut('#').1 else line)
}

// The lines of each mail that they've been sent.
pub fn mails_to(name: Str, since: Checkpoint) -> List<List<Text>> {
  since.outgoing_calls("MAIL {name}@example.com").map(it => it.body.lines().map(line => Text(line)))
}

// The lines of a whole mail about Tern.
pub fn tern_mail(listed: List<Text>, reason: List<Text>, requests: Int) -> List<Text> {
  opening: List<Text> = ["We've decided not to draw these characters for Tern:", ""]
  opening
    + listed
    + ["", "Our reason:", ""]
    + reason
    + ["", "This holds back {requests} of your requests.", "", "https://app.example/requests"]
}

// ## Privacy

// two_worlds can't make up arguments that these would accept.
pub fn try_remaining_calls(outsider: TestClient, font_id: Str) {
  _ = outsider.post_call(Server.releases.publish(font_id, Seen.of(['ŋ']), "2.0", ""))
  _ = outsider.post_call(Server.plans.gather(font_id, 1, false, Seen.of([])))
  _ = outsider.post_call(Server.releases.strike(font_id, "a"))
  _ = outsider.post_call(Server.fonts.delete(font_id, Seen.of(['ŋ'])))
}
