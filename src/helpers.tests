// Steps that many scenes take.
import calls { Seen }
import server/scenarios { TestClient }
import ../share/sample_text { SampleText }
import ./font { FontDetails, FontName, Version }
import ./fonts
import ./releases
import ./request { RequestDetails, Title }
import ./requests

// Adds a font that has no release yet, and returns its id.
pub fn new_font(designer: TestClient, name: FontName) -> Text {
  designer.send(Server.fonts.add(FontDetails { name }))
}

// Adds `list` to the font's next release, and publishes that as the version that's suggested.
pub fn release(designer: TestClient, font_id: Str, list: Str, notes: Str = "") {
  designer.send(Server.releases.add(font_id, list))
  next = designer.send(Server.releases.next(font_id))
  version = Version.of(next.suggested_version) else panic("no version was suggested")
  designer.send(Server.releases.publish(font_id, Seen.of(next.characters), version, notes))
}

pub fn published_font(designer: TestClient, name: FontName, list: Str = "a-z") -> Text {
  id = new_font(designer, name)
  release(designer, id, list)
  id
}

// Makes a request, and returns its id.
pub fn ask(customer: TestClient, font_id: Str, text: SampleText, title: Title = "Signs") -> Text {
  customer.send(Server.requests.ask(font_id, RequestDetails { title, text }))
}

pub fn spelled(listed: [Char]) -> Text { listed.map(c => "{c}").join("") }
