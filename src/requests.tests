import tasks
import server/scenarios { TestClient, anonymous, kill, start }
import ./desk
import ./helpers { ask, invited, joined, new_font, published_font, release, signed_in, spelled }
import ./main { play }
import ./people
import ./releases

with scenarios

fn missing(customer: TestClient, id: Str) -> Text {
  spelled(customer.send(Server.requests.one(id)).progress.missing)
}

fn is_fulfilled(customer: TestClient, id: Str) -> Bool {
  customer.send(Server.requests.one(id)).progress.status is :fulfilled
}

test "a request is fulfilled only when all of it is published, capitals included" {
  play(() => {
    (admin, ann) = (signed_in("admin"), joined("ann"))
    (tern, alder) = (published_font(admin, "Tern"), published_font(admin, "Alder"))
    id = ask(ann, tern, "Ŋa\tŋa\u{a0}ŋa\n")
    expect missing(ann, id) == "Ŋŋ"

    release(admin, alder, "Ŋŋ")
    release(admin, tern, "ŋ")
    admin.send(Server.releases.add(tern, "Ŋ"))
    expect missing(ann, id) == "Ŋ" and not is_fulfilled(ann, id)

    release(admin, tern, "Ŋ")
    kill()
    start([])
    expect missing(ann, id) == "" and is_fulfilled(ann, id)
  })
}

test "a variant kanji is missing until it's published itself" {
  play(() => {
    (admin, ann) = (signed_in("admin"), joined("ann"))
    tern = published_font(admin, "Tern", "\u{795e}")
    variant = ask(ann, tern, "\u{fa19}")
    expect ann.send(Server.requests.one(variant)).progress.status is :open
    expect missing(ann, variant) == "\u{fa19}"
    ranked = admin.send(Server.desk.wanted(tern, false)).rows
    expect ranked.map(it => (it.character, it.completes, it.helps)) == [('\u{fa19}', 1, 1)]
    expect is_fulfilled(ann, ask(ann, tern, "\u{795e}"))

    release(admin, tern, "\u{fa19}")
    expect is_fulfilled(ann, variant)
  })
}

test "the text on each side of a twin is composed, in a request and in its repeat" {
  play(() => {
    (ann, tern) = (joined("ann"), published_font(signed_in("admin"), "Tern"))
    expect missing(ann, ask(ann, tern, "e\u{301}\u{2126}o\u{308}")) == "\u{e9}\u{f6}\u{2126}"
    expect ask(ann, tern, "\u{e9}\u{2126}\u{f6}") fails e
      and e.message == "You’ve already asked for this text, in “Signs”."
  })
}

test "only its customer changes a request, and only they and designers see it" {
  play(() => {
    (admin, ann, bo) = (signed_in("admin"), joined("ann"), joined("bo"))
    id = ask(ann, published_font(admin, "Tern"), "ŋa")
    details = admin.send(Server.requests.one(id)).details
    expect bo.send(Server.requests.mine()).is_empty()
    expect bo.send(Server.requests.one(id)) fails e and e.kind is :not_found
    expect anonymous().send(Server.requests.one(id)) fails e and e.kind is :signed_out

    change = Edit.of(details, RequestDetails { title: "Mine", text: "é" })
    for (other, refusal) in [
      (bo, calls.CallErrorKind.not_found),
      (admin, calls.CallErrorKind.forbidden),
    ] {
      expect other.send(Server.requests.update(id, change)) fails e and e.kind == refusal
      expect other.send(Server.requests.withdraw(id, Seen.of(details))) fails e
        and e.kind == refusal
    }
  })
}

test "a request that has changed isn't overwritten or withdrawn from a page that's behind" {
  play(() => {
    ann = joined("ann")
    id = ask(ann, published_font(signed_in("admin"), "Tern"), "ŋa")
    first = ann.send(Server.requests.one(id)).details
    _ = ann.send(Server.requests.update(id, Edit.of(first, RequestDetails { ..first, text: "é" })))

    late = Edit.of(first, RequestDetails { ..first, text: "ø" })
    expect ann.send(Server.requests.update(id, late)) fails e and e.code == "changed_elsewhere"
    expect ann.send(Server.requests.withdraw(id, Seen.of(first))) fails e
      and e.code == "changed_elsewhere"
    expect missing(ann, id) == "é"
  })
}

test "nobody can ask about a font that has no release" {
  play(() => {
    admin = signed_in("admin")
    secret = new_font(admin, "Secret")
    for user in [joined("ann"), admin] {
      expect ask(user, secret, "a") fails e and e.message == "There’s no such font."
    }
  })
}

test "a customer's text counts once for a font, even if they send it from two devices at once" {
  play(() => {
    (admin, ann) = (signed_in("admin"), joined("ann"))
    (tern, alder) = (published_font(admin, "Tern"), published_font(admin, "Alder"))
    asking = Server.requests.ask(tern, RequestDetails { title: "Signs", text: "ŋa ŋa" })
    expect tasks.map_index(2, _ => ann.post_call(asking)).count(it => it.status() == 200) == 1
    expect ask(ann, tern, "ŋa\nŋa ") fails e
      and e.message == "You’ve already asked for this text, in “Signs”."
    _ = ask(ann, alder, "ŋa ŋa")
    _ = ask(joined("bo"), tern, "ŋa ŋa")
  })
}

test "a request can't be edited into a repeat of another, but can keep its own text" {
  play(() => {
    (ann, tern) = (joined("ann"), published_font(signed_in("admin"), "Tern"))
    _ = ask(ann, tern, "ŋa ŋa")
    (id, first) = (ask(ann, tern, "é", "Menu"), RequestDetails { title: "Menu", text: "é" })
    repeating = Edit.of(first, RequestDetails { ..first, text: "ŋa  ŋa" })
    expect ann.send(Server.requests.update(id, repeating)) fails e
      and e.message == "You’ve already asked for this text, in “Signs”."

    renamed = RequestDetails { ..first, title: "Wine list" }
    expect ann.send(Server.requests.update(id, Edit.of(first, renamed))) == renamed
  })
}

test "the same words are a repeat, however their accents were typed, or with a byte order mark" {
  play(() => {
    (ann, tern) = (joined("ann"), published_font(signed_in("admin"), "Tern"))
    _ = ask(ann, tern, "caf\u{e9}")
    expect ask(ann, tern, each("cafe\u{301}", "\u{feff}caf\u{e9}")) fails e
      and e.message == "You’ve already asked for this text, in “Signs”."
  })
}

test "a customer can keep a hundred requests" {
  play(() => {
    (ann, tern) = (joined("ann"), published_font(signed_in("admin"), "Tern"))
    for number in 1..=100 { _ = ask(ann, tern, "{number}") }
    expect ask(ann, tern, "101") fails e and e.message.starts_with("You can keep 100 requests.")
  })
}

test "a request is saved once, even if the server crashes or its disk fails" {
  play(() => {
    (ann, tern) = (joined("ann"), published_font(signed_in("admin"), "Tern"))
    same_call = ann.with_header("idempotency-key", "first")
    asking = Server.requests.ask(tern, RequestDetails { title: "Signs", text: "ŋa" })
    _ = simulate(() => same_call.post_call(asking))
    id = same_call.send(asking)
    expect ann.send(Server.requests.mine()).map(it => it.id) == [id]
  })
}

test "a designer who is demoted can no longer read a customer's text" {
  play(() => {
    (admin, (dee, dee_id)) = (signed_in("admin"), invited("dee", :designer))
    id = ask(joined("ann"), published_font(dee, "Tern"), "ŋa")
    expect missing(dee, id) == "ŋ"
    admin.send(Server.people.set_role(dee_id, :customer))
    expect missing(dee, id) fails e and e.kind is :not_found
  })
}
