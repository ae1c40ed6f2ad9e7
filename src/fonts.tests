import test_tabs { css }
import server/scenarios
import ./account { joined, signed_in }
import ./main { play }

with scenarios

test "a designer adds fonts, which are listed by name" with test_tabs {
  play(() => {
    admin = signed_in("admin")
    _ = admin.send(Server.fonts.add(FontDetails { name: "Tern Sans" }))
    _ = admin.send(Server.fonts.add(FontDetails { name: "alder" }))
    expect admin.open_tab("/desk").texts(css("main h2")) == ["alder", "Tern Sans"]
  })
}

test "two fonts can't have the same name, and a customer can't add one" {
  play(() => {
    admin = signed_in("admin")
    _ = admin.send(Server.fonts.add(FontDetails { name: "Tern" }))
    expect admin.send(Server.fonts.add(FontDetails { name: " TERN" })) fails e
      and e.message == "There's already a font called Tern."
    expect joined("ann").send(Server.fonts.add(FontDetails { name: "Mine" })) fails e
      and e.kind is :forbidden
  })
}
