import tasks
import server/scenarios { TestClient }
import ./account { joined, signed_in }
import ./helpers { published_font, spelled }
import ./main { play }
import ./people { invited }

with scenarios

fn gathered(designer: TestClient, font_id: Str) -> Text {
  spelled(designer.send(Server.releases.next(font_id)).characters)
}

test "the next release gathers what's new, from designers who work at the same time" {
  play(() => {
    (admin, (dee, _)) = (signed_in("admin"), invited("dee", :designer))
    tern = published_font(admin, "Tern")
    (designers, lists) = ([copy admin, dee], ["a-z ŋ é", "Ŋ é"])
    _ = tasks.map_index(2, i => designers[i].post_call(Server.releases.add(tern, lists[i])))
    expect gathered(admin, tern) == "éŊŋ"
    admin.send(Server.releases.take_out(tern, "é"))
    expect gathered(admin, tern) == "Ŋŋ"
  })
}

test "a designer's mistakes are explained" {
  play(() => {
    admin = signed_in("admin")
    tern = published_font(admin, "Tern", "a-z U+4E00-9FFF U+AC00-D7A3")
    for (list, message) in [
      (" ", "Type at least one character."),
      ("abc", "Tern already has all of that."),
      ("U+20000-2A6DF", "A font can have up to 65,535 characters."),
      ("U+12G", "“U+12G” isn’t a code such as U+014B, or a range such as U+0400-045F."),
    ] {
      expect admin.send(Server.releases.add(tern, list)) fails e and e.message == message
    }

    expect admin.send(Server.releases.take_out(tern, "a")) fails e
      and e.message == "That has already been published."
    admin.send(Server.releases.add(tern, "ŋ"))
    expect admin.send(Server.releases.publish(tern, Seen.of(['ŋ']), "1.0 ", "")) fails e
      and e.message == "That version has already been published."
  })
}

test "a designer publishes only the characters that they saw" {
  play(() => {
    admin = signed_in("admin")
    tern = published_font(admin, "Tern")
    admin.send(Server.releases.add(tern, "ŋŊ"))
    expect admin.send(Server.releases.publish(tern, Seen.of(['ŋ']), "1.1", "")) fails e
      and e.message.starts_with("The next release has changed")
    expect gathered(admin, tern) == "Ŋŋ"
  })
}

test "of two designers who publish at once, one succeeds" {
  play(() => {
    designers = [signed_in("admin"), invited("dee", :designer).0]
    tern = published_font(designers[0], "Tern")
    designers[0].send(Server.releases.add(tern, "ŋ"))
    replies = tasks.map_index(2, i => {
      designers[i].post_call(Server.releases.publish(tern, Seen.of(['ŋ']), "2.{i}", ""))
    })

    expect replies.count(reply => reply.status() == 200) == 1
    expect replies.count(reply => reply.contains("Someone may have just done it.")) == 1
  })
}

test "a customer can't see, change or publish the next release" {
  play(() => {
    (admin, ann) = (signed_in("admin"), joined("ann"))
    tern = published_font(admin, "Tern")
    admin.send(Server.releases.add(tern, "ŋ"))
    expect ann.send(Server.releases.next(tern)) fails e and e.kind is :forbidden
    for call in [
      Server.releases.add(tern, "é"),
      Server.releases.take_out(tern, "ŋ"),
      Server.releases.publish(tern, Seen.of(['ŋ']), "2", ""),
    ] {
      expect ann.send(call) fails e and e.kind is :forbidden
    }
  })
}
