import server/scenarios { checkpoint, last_as_reply, wait }
import ./helpers { ask, invited, joined, mails_to, published_font, release, signed_in }
import ./main { play }
import ./people

with scenarios

test "a customer gets one mail when a release fulfills their requests, and no other" {
  play(() => {
    (admin, ann, bo, (cy, cy_id)) = (signed_in("admin"), joined("ann"), joined("bo"), invited("cy"))
    tern = published_font(admin, "Tern")
    for text in ["ŋa", "ŋo", "plain", "ŋø"] { _ = ask(ann, tern, text) }
    _ = (ask(bo, tern, "ŋé"), ask(cy, tern, "ŋ"))
    admin.send(Server.people.set_disabled(cy_id, true))

    since = checkpoint()
    release(admin, tern, "ŋ")
    release(admin, tern, "ð")
    wait(1m)
    expect ["ann", "bo", "cy"].map(name => mails_to(name, since).size) == [1, 0, 0]
    expect last_as_reply(since.outgoing_calls("MAIL ann@example.com")).body.lines()
      == ["Tern 1.1 is out, and fulfills 2 of your requests.", "", "https://app.example/requests"]
  })
}

// A scene restarts with the same code, so none would notice that a new name had stranded old mail.
expect ReleaseNotices.name == "notices"
