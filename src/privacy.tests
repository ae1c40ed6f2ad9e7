// Most of these play a scene twice, changing only a secret, and fail if any route then sends an
// outsider something different.
import calls { Seen }
import test_tabs
import server/scenarios { TestClient, anonymous, wait }
import server/two_worlds
import ./declines
import ./fonts
import ./helpers {
  ask, invited, joined, new_font, published_font, release, signed_in, try_remaining_calls,
}
import ./main { play }
import ./plans
import ./releases

with scenarios

test "a customer can't tell what's in the next release, even if it was declined" {
  set_time_limit(5m)
  two_worlds.run(play, worlds => {
    (admin, ann) = (signed_in("admin"), invited("ann").0)
    tern = published_font(admin, "Tern")
    _ = ask(ann, tern, "ŋé")
    admin.send(Server.declines.add(tern, "é", "No room."))
    _ = worlds.secretly(owner: admin, outsiders: [ann, anonymous()], () => {
      admin.post_call(Server.releases.add(tern, "ŋé"))
    })

    _ = ask(ann, tern, "ŋ")
    for outsider in [ann, anonymous()] { try_remaining_calls(outsider, tern) }
  })
}

test "a customer can't tell that a plan has been gathered" {
  set_time_limit(5m)
  two_worlds.run(play, worlds => {
    (admin, ann) = (signed_in("admin"), invited("ann").0)
    tern = published_font(admin, "Tern")
    _ = ask(ann, tern, "ŋé")
    seen = Seen.of(admin.send(Server.plans.for_font(tern, 20, true)).steps)
    _ = worlds.secretly(owner: admin, outsiders: [ann, anonymous()], () => {
      admin.post_call(Server.plans.gather(tern, 20, true, seen))
    })

    for outsider in [ann, anonymous()] { try_remaining_calls(outsider, tern) }
  })
}

test "a customer can't tell that there's a font with no release" {
  set_time_limit(5m)
  two_worlds.run(play, worlds => {
    (admin, ann) = (signed_in("admin"), invited("ann").0)
    _ = published_font(admin, "Tern")
    adding = Server.fonts.add(FontDetails { name: "Wren" })
    reply = worlds.secretly(owner: admin, outsiders: [ann], () => admin.post_call(adding))
    wren = adding.result_in(reply.body) else panic("it returns an id")
    expect ask(ann, wren, "ŋ") fails _
    try_remaining_calls(ann, wren)
  })
}

test "a customer can't tell that another has asked, even for the same text" {
  set_time_limit(5m)
  two_worlds.run(play, worlds => {
    (ann, bo, tern) = (invited("ann").0, joined("bo"), published_font(signed_in("admin"), "Tern"))
    asking = Server.requests.ask(tern, RequestDetails { title: "Signs", text: "ŋa" })
    reply = worlds.secretly(owner: ann, outsiders: [bo, anonymous()], () => ann.post_call(asking))
    anns_id = asking.result_in(reply.body) else panic("it returns an id")
    _ = bo.send(asking)
    for outsider in [bo, anonymous()] {
      _ = outsider.post_call(Server.requests.withdraw(anns_id, Seen.of(RequestDetails {
        title: "Signs",
        text: "ŋa",
      })))

      try_remaining_calls(outsider, tern)
    }
  })
}

// The scenes above make calls, and leave out the connection by which a page follows changes.
test "a customer's open page is sent nothing until there's news for them" with test_tabs {
  play(() => {
    (admin, ann, bo) = (signed_in("admin"), joined("ann"), joined("bo"))
    tern = published_font(admin, "Tern")
    id = ask(bo, tern, "ŋ")
    tab = bo.open_tab(each("/requests", "/requests/{id}", "/fonts/{tern}"))
    wait(2s)
    received = tab.received_text()
    _ = (ask(ann, tern, "ŋ"), new_font(admin, "Wren"))
    admin.send(Server.releases.add(tern, "ŋ"))
    wait(2s)
    expect tab.received_text() == received

    release(admin, tern, "ŋ")
    wait(2s)
    expect tab.received_text() != received
  })
}
