import calls { Edit, Seen }
import tasks
import test_tabs { css }
import server/scenarios {
  Checkpoint, TestClient, checkpoint, kill, power_loss, set_disk_fault, set_peer, start, wait,
}
import ./decline { Reason }
import ./declines
import ./helpers { ask, invited, joined, mails_to, published_font, signed_in, tern_mail }
import ./main { play }
import ./people
import ./releases
import ./request { RequestDetails }
import ./requests

with scenarios

fn tern_and_plover(designer: TestClient) -> (Text, Text) {
  (published_font(designer, "Tern", "A-Z a-z"), published_font(designer, "Plover", "A-Z a-z"))
}

test "each customer who needs a declined character gets one mail" {
  play(() => {
    (admin, ann, bo, cy) = (signed_in("admin"), joined("ann"), joined("bo"), joined("cy"))
    (tern, _) = tern_and_plover(admin)
    _ = (ask(ann, tern, "ŋa"), ask(ann, tern, "ŋé"), ask(bo, tern, "ŋ"), ask(cy, tern, "é"))

    since = checkpoint()
    admin.send(Server.declines.add(tern, "ŋ", "No room."))
    wait(1m)
    expect mails_to("ann", since) == [tern_mail(["ŋ U+014B"], ["No room."], 2)]
    expect mails_to("bo", since) == [tern_mail(["ŋ U+014B"], ["No room."], 1)]
    expect since.outgoing_calls("MAIL ").map(it => it.header("subject"))
      == ["We've declined some characters", "We've declined some characters"]
  })
}

test "there's no mail for another font, a disabled account, or asking after the decline" {
  play(() => {
    (admin, ann, (bo, bo_id), cy) = (signed_in("admin"), joined("ann"), invited("bo"), joined("cy"))
    (tern, plover) = tern_and_plover(admin)
    _ = (ask(ann, plover, "ŋ"), ask(bo, tern, "ŋ"))
    plain = ask(ann, tern, "a")
    admin.send(Server.people.set_disabled(bo_id, true))

    since = checkpoint()
    admin.send(Server.declines.add(tern, "ŋ", "No room."))
    expect cy.send(Server.requests.one(ask(cy, tern, "ŋ"))).progress.status is :declined
    details = RequestDetails { title: "Signs", text: "a" }
    change = Edit.of(details, RequestDetails { ..details, text: "ŋ" })
    _ = ann.send(Server.requests.update(plain, change))
    admin.send(Server.people.set_disabled(bo_id, false))
    wait(1m)
    expect since.outgoing_calls("MAIL ").is_empty()
  })
}

test "only what's newly declined is mailed, and a refusal or reconsidering sends nothing" {
  play(() => {
    (admin, ann) = (signed_in("admin"), joined("ann"))
    (tern, _) = tern_and_plover(admin)
    _ = ask(ann, tern, "ŋé")

    since = checkpoint()
    admin.send(Server.declines.add(tern, "ŋ", "No room."))
    wait(1m)
    admin.send(Server.declines.add(tern, "a ŋ é", "Not this year."))
    expect admin.send(Server.declines.add(tern, "ŋ", "Still no room.")) fails _
    oldest = copy admin.send(Server.declines.list(tern))[1].decision
    admin.send(Server.declines.reconsider(tern, Seen.of(oldest)))
    wait(1m)
    first_two = [
      tern_mail(["ŋ U+014B"], ["No room."], 1),
      tern_mail(["é U+00E9"], ["Not this year."], 1),
    ]
    expect mails_to("ann", since) == first_two

    admin.send(Server.declines.add(tern, "ŋ", "No room."))
    wait(1m)
    expect mails_to("ann", since) == first_two[..] + [tern_mail(["ŋ U+014B"], ["No room."], 1)]
  })
}

test "a mail lists 20 characters, and says how many more there are" {
  play(() => {
    (admin, ann, bo, cy) = (signed_in("admin"), joined("ann"), joined("bo"), joined("cy"))
    (tern, _) = tern_and_plover(admin)
    _ = ask(ann, tern, "яюэьыъщшчцхфутсрпонмлкйизжедгвба")
    _ = ask(bo, tern, "абвгдежзийклмнопрсту")
    _ = (ask(cy, tern, "фклмнопрсту"), ask(cy, tern, "абвгдежзийклм"))

    since = checkpoint()
    admin.send(Server.declines.add(tern, "а-я", "No Cyrillic."))
    wait(1m)
    twenty: List<Text> = [
      "а U+0430", "б U+0431", "в U+0432", "г U+0433", "д U+0434", "е U+0435", "ж U+0436",
      "з U+0437", "и U+0438", "й U+0439", "к U+043A", "л U+043B", "м U+043C", "н U+043D",
      "о U+043E", "п U+043F", "р U+0440", "с U+0441", "т U+0442", "у U+0443",
    ]
    expect mails_to("ann", since) == [tern_mail(twenty + ["and 12 more"], ["No Cyrillic."], 1)]
    expect mails_to("bo", since) == [tern_mail(twenty, ["No Cyrillic."], 1)]
    expect mails_to("cy", since) == [tern_mail(twenty + ["and 1 more"], ["No Cyrillic."], 2)]
  })
}

test "a character that's hard to see or tell apart goes by its code, and the reason is as written" {
  play(() => {
    (admin, ann) = (signed_in("admin"), joined("ann"))
    (tern, _) = tern_and_plover(admin)
    _ = ask(ann, tern, "\u{2126}ŋ\u{ad}")

    since = checkpoint()
    reason = "We drew é this year.\nŋ will have to wait."
    admin.send(Server.declines.add(tern, "U+2126 ŋ U+00AD", reason))
    wait(1m)
    lines: List<Text> = ["We drew é this year.", "ŋ will have to wait."]
    expect mails_to("ann", since) == [tern_mail(["U+00AD", "ŋ U+014B", "U+2126"], lines, 1)]
  })
}

test "a mail has only the characters that its customer needs in that font, after composing" {
  play(() => {
    (admin, ann, bo) = (signed_in("admin"), joined("ann"), joined("bo"))
    (tern, plover) = tern_and_plover(admin)
    _ = (ask(ann, tern, "e\u{301}"), ask(ann, tern, "ø"), ask(ann, plover, "ŋé"))
    _ = ask(bo, tern, "ŋ")

    since = checkpoint()
    admin.send(Server.declines.add(tern, "é ŋ ☃ U+0301", "No room."))
    wait(1m)
    expect mails_to("ann", since) == [tern_mail(["é U+00E9"], ["No room."], 1)]
    expect mails_to("bo", since) == [tern_mail(["ŋ U+014B"], ["No room."], 1)]
  })
}

test "the form says that customers will be mailed, and a lost reply doesn't mail them twice"
    with test_tabs {
  play(() => {
    (admin, ann) = (signed_in("admin"), joined("ann"))
    (tern, _) = tern_and_plover(admin)
    _ = ask(ann, tern, "ŋ")
    tab = admin.open_tab("/desk/{tern}")
    tab.click("Decline ŋ")
    expect tab.has_text(css("dialog"), "Every customer who needs one of these will be mailed")

    since = checkpoint()
    tab.type("Reason", "No room.\nSorry.")
    tab.set_network(:lost_reply(1))
    tab.click("Decline")
    wait(1m)
    expect tab.is_visible("No character is waiting to be drawn.") and tab.count(css("dialog")) == 0
    expect mails_to("ann", since) == [tern_mail(["ŋ U+014B"], ["No room.", "Sorry."], 1)]
  })
}

// ## When things go wrong

test "a decline is accepted at once while the relay is down, and its mail outlasts a restart" {
  play(() => {
    (admin, ann) = (signed_in("admin"), joined("ann"))
    (tern, _) = tern_and_plover(admin)
    _ = ask(ann, tern, "ŋ")
    set_peer("smtp", :down)

    since = checkpoint()
    admin.send(Server.declines.add(tern, "ŋ", "No room."))
    expect checkpoint().at - since.at < 1_000
    wait(each(0s, 1m))
    if each(false, true) { power_loss() } else { kill() }
    start([])
    wait(1m)
    expect mails_to("ann", since).is_empty()

    set_peer("smtp", :ok)
    wait(30m)
    expect mails_to("ann", since) == [tern_mail(["ŋ U+014B"], ["No room."], 1)]
  })
}

test "a mail that's waiting outlasts reconsidering, but not its account being disabled" {
  play(() => {
    (admin, ann, (bo, bo_id)) = (signed_in("admin"), joined("ann"), invited("bo"))
    (tern, _) = tern_and_plover(admin)
    _ = (ask(ann, tern, "ŋ"), ask(bo, tern, "ŋ"))
    set_peer("smtp", :down)

    since = checkpoint()
    admin.send(Server.declines.add(tern, "ŋ", "No room."))
    admin.send(Server.people.set_disabled(bo_id, true))
    decision = copy admin.send(Server.declines.list(tern))[0].decision
    admin.send(Server.declines.reconsider(tern, Seen.of(decision)))
    set_peer("smtp", :ok)
    wait(30m)
    expect mails_to("ann", since) == [tern_mail(["ŋ U+014B"], ["No room."], 1)]
    expect mails_to("bo", since).is_empty()
  })
}

test "a decline that's refused or can't be saved mails nobody" {
  play(() => {
    (admin, ann) = (signed_in("admin"), joined("ann"))
    (tern, _) = tern_and_plover(admin)
    _ = ask(ann, tern, "ŋéa")
    admin.send(Server.releases.add(tern, "é"))

    since = checkpoint()
    for list in ["ŋé", "ŋ z-a", "a"] {
      expect admin.send(Server.declines.add(tern, list, "No.")) fails e and e.kind is :invalid
    }

    declining = Server.declines.add(tern, "ŋ", "No.")
    expect ann.send(declining) fails e and e.kind is :forbidden
    set_disk_fault(:full)
    expect admin.post_call(declining).status() == 507
    set_disk_fault(:ok)
    wait(1m)
    expect since.outgoing_calls("MAIL ").is_empty()
  })
}

test "of two designers who decline a character at once, only one has their reason mailed" {
  play(() => {
    (designers, ann) = ([signed_in("admin"), invited("di", :designer).0], joined("ann"))
    (tern, _) = tern_and_plover(designers[0])
    _ = ask(ann, tern, "ŋ")

    since = checkpoint()
    simulate(only: [], () => {
      replies =
        tasks.map_index(2, i => designers[i].post_call(Server.declines.add(tern, "ŋ", "No {i}.")))
      expect replies.map(reply => reply.status()).sorted() == [200, 400]
      winner = replies.find_where(reply => reply.status() == 200) else never
      wait(1m)
      expect mails_to("ann", since) == [tern_mail(["ŋ U+014B"], ["No {winner}."], 1)]
    })
  })
}

// A relay may be cut off after it has taken a mail. Its id then lets a mailbox hide the repeat.
test "whatever fails, a decline is mailed exactly when it was saved, and under one id" {
  play(() => {
    (admin, ann) = (signed_in("admin"), joined("ann"))
    (tern, _) = tern_and_plover(admin)
    _ = ask(ann, tern, "ŋ")

    since = checkpoint()
    simulate(() => {
      _ = admin.post_call(Server.declines.add(tern, "ŋ", "No room."))
      wait(1s)
    })

    wait(30m, jumps: 10)
    ids = Set.of(since.outgoing_calls("MAIL ").map(it => it.header("message-id")))
    expect ids.size == admin.send(Server.declines.list(tern)).size and not ids.has("")
    expect mails_to("ann", since).all(it => it == tern_mail(["ŋ U+014B"], ["No room."], 1))
  })
}

test "no reason is cut short, or keeps its mail from being sent" {
  play(() => {
    (admin, ann) = (signed_in("admin"), joined("ann"))
    (tern, _) = tern_and_plover(admin)
    _ = ask(ann, tern, "ŋ")

    since = checkpoint()
    lines = each<List<Text>>(
      ["𐐨".repeat(500)],
      ["No.", ".", "..", "", "Bcc: bo@example.com"],
      [" <b>=41</b> \{0}\t", "\u{0}\u{1b}\u{85}\u{2028} "],
    )
    reason = Reason.of(lines.join(each("\n", "\r\n"))) else panic("it's a fair reason")
    admin.send(Server.declines.add(tern, "ŋ", reason))
    wait(1m)
    expect mails_to("ann", since) == [tern_mail(["ŋ U+014B"], lines, 1)]
    expect since.outgoing_calls("MAIL ").size == 1
  })
}
