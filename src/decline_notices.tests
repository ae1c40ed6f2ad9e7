import calls { Edit, Seen }
import server/scenarios { Checkpoint, TestClient, checkpoint, wait }
import ./account { joined, signed_in }
import ./declines
import ./helpers { ask, published_font }
import ./main { play }
import ./people { invited }
import ./request { RequestDetails }
import ./requests

with scenarios

fn tern_and_plover(designer: TestClient) -> (Text, Text) {
  (published_font(designer, "Tern", "A-Z a-z"), published_font(designer, "Plover", "A-Z a-z"))
}

// The lines of each mail that they've been sent.
pub fn mails_to(name: Str, since: Checkpoint) -> List<List<Text>> {
  since.outgoing_calls("MAIL {name}@example.com").map(it => it.body.lines().map(line => Text(line)))
}

// The lines of a whole mail about Tern.
pub fn tern_mail(listed: List<Text>, reason: List<Text>, requests: Int) -> List<Text> {
  opening: List<Text> = ["We've decided not to draw these characters for Tern:", ""]
  opening
    + listed
    + ["", "Our reason:", ""]
    + reason
    + ["", "This holds back {requests} of your requests.", "", "https://app.example/requests"]
}

test "each customer who needs a declined character gets one mail" {
  play(() => {
    (admin, ann, bo, cy) = (signed_in("admin"), joined("ann"), joined("bo"), joined("cy"))
    (tern, _) = tern_and_plover(admin)
    _ = (ask(ann, tern, "ŋa"), ask(ann, tern, "ŋé"), ask(bo, tern, "ŋ"), ask(cy, tern, "é"))

    since = checkpoint()
    admin.send(Server.declines.add(tern, "ŋ", "No room."))
    wait(1m)
    expect mails_to("ann", since) == [tern_mail(["ŋ U+014B"], ["No room."], 2)]
    expect mails_to("bo", since) == [tern_mail(["ŋ U+014B"], ["No room."], 1)]
    expect since.outgoing_calls("MAIL ").map(it => it.header("subject"))
      == ["We've declined some characters", "We've declined some characters"]
  })
}

test "there's no mail for another font, a disabled account, or asking after the decline" {
  play(() => {
    (admin, ann, (bo, bo_id), cy) = (signed_in("admin"), joined("ann"), invited("bo"), joined("cy"))
    (tern, plover) = tern_and_plover(admin)
    _ = (ask(ann, plover, "ŋ"), ask(bo, tern, "ŋ"))
    plain = ask(ann, tern, "a")
    admin.send(Server.people.set_disabled(bo_id, true))

    since = checkpoint()
    admin.send(Server.declines.add(tern, "ŋ", "No room."))
    expect cy.send(Server.requests.one(ask(cy, tern, "ŋ"))).progress.status is :declined
    details = RequestDetails { title: "Signs", text: "a" }
    change = Edit.of(details, RequestDetails { ..details, text: "ŋ" })
    _ = ann.send(Server.requests.update(plain, change))
    admin.send(Server.people.set_disabled(bo_id, false))
    wait(1m)
    expect since.outgoing_calls("MAIL ").is_empty()
  })
}

test "only what's newly declined is mailed, and a refusal or reconsidering sends nothing" {
  play(() => {
    (admin, ann) = (signed_in("admin"), joined("ann"))
    (tern, _) = tern_and_plover(admin)
    _ = ask(ann, tern, "ŋé")

    since = checkpoint()
    admin.send(Server.declines.add(tern, "ŋ", "No room."))
    wait(1m)
    admin.send(Server.declines.add(tern, "a ŋ é", "Not this year."))
    expect admin.send(Server.declines.add(tern, "ŋ", "Still no room.")) fails _
    oldest = copy admin.send(Server.declines.list(tern))[1].decision
    admin.send(Server.declines.reconsider(tern, Seen.of(oldest)))
    wait(1m)
    first_two = [
      tern_mail(["ŋ U+014B"], ["No room."], 1),
      tern_mail(["é U+00E9"], ["Not this year."], 1),
    ]
    expect mails_to("ann", since) == first_two

    admin.send(Server.declines.add(tern, "ŋ", "No room."))
    wait(1m)
    expect mails_to("ann", since) == first_two[..] + [tern_mail(["ŋ U+014B"], ["No room."], 1)]
  })
}

test "a mail lists 20 characters, and says how many more there are" {
  play(() => {
    (admin, ann, bo, cy) = (signed_in("admin"), joined("ann"), joined("bo"), joined("cy"))
    (tern, _) = tern_and_plover(admin)
    _ = ask(ann, tern, "яюэьыъщшчцхфутсрпонмлкйизжедгвба")
    _ = ask(bo, tern, "абвгдежзийклмнопрсту")
    _ = (ask(cy, tern, "фклмнопрсту"), ask(cy, tern, "абвгдежзийклм"))

    since = checkpoint()
    admin.send(Server.declines.add(tern, "а-я", "No Cyrillic."))
    wait(1m)
    twenty: List<Text> = [
      "а U+0430", "б U+0431", "в U+0432", "г U+0433", "д U+0434", "е U+0435", "ж U+0436",
      "з U+0437", "и U+0438", "й U+0439", "к U+043A", "л U+043B", "м U+043C", "н U+043D",
      "о U+043E", "п U+043F", "р U+0440", "с U+0441", "т U+0442", "у U+0443",
    ]
    expect mails_to("ann", since) == [tern_mail(twenty + ["and 12 more"], ["No Cyrillic."], 1)]
    expect mails_to("bo", since) == [tern_mail(twenty, ["No Cyrillic."], 1)]
    expect mails_to("cy", since) == [tern_mail(twenty + ["and 1 more"], ["No Cyrillic."], 2)]
  })
}

test "a character that's hard to see or tell apart goes by its code, and the reason is as written" {
  play(() => {
    (admin, ann) = (signed_in("admin"), joined("ann"))
    (tern, _) = tern_and_plover(admin)
    _ = ask(ann, tern, "\u{2126}ŋ\u{ad}")

    since = checkpoint()
    reason = "We drew é this year.\nŋ will have to wait."
    admin.send(Server.declines.add(tern, "U+2126 ŋ U+00AD", reason))
    wait(1m)
    lines: List<Text> = ["We drew é this year.", "ŋ will have to wait."]
    expect mails_to("ann", since) == [tern_mail(["U+00AD", "ŋ U+014B", "U+2126"], lines, 1)]
  })
}

test "a mail has only the characters that its customer needs in that font, after composing" {
  play(() => {
    (admin, ann, bo) = (signed_in("admin"), joined("ann"), joined("bo"))
    (tern, plover) = tern_and_plover(admin)
    _ = (ask(ann, tern, "e\u{301}"), ask(ann, tern, "ø"), ask(ann, plover, "ŋé"))
    _ = ask(bo, tern, "ŋ")

    since = checkpoint()
    admin.send(Server.declines.add(tern, "é ŋ ☃ U+0301", "No room."))
    wait(1m)
    expect mails_to("ann", since) == [tern_mail(["é U+00E9"], ["No room."], 1)]
    expect mails_to("bo", since) == [tern_mail(["ŋ U+014B"], ["No room."], 1)]
  })
}
