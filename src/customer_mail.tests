import server/scenarios { checkpoint, send_sigterm, set_peer, start_build, wait }
import ./declines
import ./helpers { ask, joined, mails_to, published_font, release, signed_in, tern_mail }
import ./main { play }

with scenarios

test "both kinds of mail wait while the relay is down, and are sent once after a restart" {
  play(() => {
    (admin, ann, bo) = (signed_in("admin"), joined("ann"), joined("bo"))
    tern = published_font(admin, "Tern", "A-Z a-z")
    _ = (ask(ann, tern, "ŋ"), ask(bo, tern, "é"))
    set_peer("smtp", :down)

    since = checkpoint()
    release(admin, tern, "é")
    admin.send(Server.declines.add(tern, "ŋ", "No room."))
    wait(1m)
    send_sigterm()
    wait(1m)
    set_peer("smtp", :ok)
    start_build(1, [])
    wait(30m)
    expect mails_to("ann", since) == [tern_mail(["ŋ U+014B"], ["No room."], 1)]
    expect mails_to("bo", since)
      == [["Tern 1.1 is out, and fulfills 1 of your requests.", "", "https://app.example/requests"]]
    expect since.outgoing_calls("MAIL bo@example.com")[0].header("subject")
      == "Your characters are ready"
  })
}
