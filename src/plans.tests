import server/scenarios { TestClient }
import ./account { joined, signed_in }
import ./declines
import ./helpers { ask, published_font, release }
import ./main { play }
import ./people { invited }
import ./planning { anns_texts, written }
import ./releases
import ./request { SampleText }

with scenarios

// Returns the id of Tern, which has A to Z and a to z, and a request for each of the texts.
pub fn font_with(designer: TestClient, customer: TestClient, texts: [Text] = anns_texts) -> Text {
  tern = published_font(designer, "Tern", "A-Z a-z")
  for text in texts {
    _ = ask(customer, tern, SampleText.of(text) else panic("it's short"))
  }

  tern
}

fn planned(designer: TestClient, font_id: Str, budget: Budget, both_cases: Bool = false) -> Text {
  plan = designer.send(Server.plans.for_font(font_id, budget, both_cases))
  "{written(plan.steps)}; {plan.unused} unused"
}

test "a plan keeps to its budget, and says how much of it is unused" {
  play(() => {
    admin = signed_in("admin")
    tern = font_with(admin, joined("ann"))
    expect planned(admin, tern, 4) == "äåö 3, ñ 1; 0 unused"
    expect planned(admin, tern, 7) == "äåö 3, ñ 1, ü 1; 2 unused"
    expect planned(admin, tern, 8) == "äåö 3, ñ 1, ü 1, ąęł 1; 0 unused"
    expect planned(admin, tern, 9) == "äåö 3, ñ 1, ü 1, ąęłż 2; 0 unused"
    expect admin.send(Server.releases.next(tern)).characters.is_empty()
  })
}

test "the next release costs nothing, and a request that would lack a declined character is left out" {
  play(() => {
    admin = signed_in("admin")
    tern = font_with(admin, joined("ann"))
    admin.send(Server.releases.add(tern, "ä"))
    admin.send(Server.declines.add(tern, "ü ż", "No room."))
    expect planned(admin, tern, 9) == "ö 2, å 1, ñ 1, ąęł 1; 3 unused"

    admin.send(Server.releases.add(tern, "ü"))
    expect planned(admin, tern, 9) == "ö 3, å 1, ñ 1, ąęł 1; 3 unused"
  })
}

test "both cases are planned, apart from a partner that's published, gathered or declined" {
  play(() => {
    admin = signed_in("admin")
    tern = font_with(admin, joined("ann"))
    expect planned(admin, tern, 8, true) == "ÄÅÖäåö 3, Ññ 1; 0 unused"
    expect planned(admin, tern, 1, true) == "; 1 unused"

    match each("published", "gathered", "declined") {
      "published" => release(admin, tern, "Ñ")
      "gathered" => admin.send(Server.releases.add(tern, "Ñ"))
      else => admin.send(Server.declines.add(tern, "Ñ", "No room."))
    }

    expect planned(admin, tern, 1, true) == "ñ 1; 0 unused"
  })
}

test "some letters have no partner" {
  play(() => {
    admin = signed_in("admin")
    tern = font_with(admin, joined("ann"), ["é", "É", "ß", "ı", "ŋ", "\u{2126}"])
    admin.send(Server.declines.add(tern, "Ŋ", "No room."))
    expect planned(admin, tern, 10, true) == "Éé 2, ß 1, ı 1, ŋ 1, \u{2126} 1; 4 unused"
    expect planned(admin, tern, 1, true) == "ß 1; 0 unused"
  })
}

test "a budget is a whole number from 1 to 500" {
  play(() => {
    admin = signed_in("admin")
    tern = published_font(admin, "Tern")
    for (budget, status) in [
      ("0", 400), ("501", 400), ("-1", 400), ("2.5", 400), ("1", 200), ("500", 200),
    ] {
      body = "\{\"font_id\": \"{tern}\", \"budget\": {budget}, \"both_cases\": true}"
      expect admin.post("/_calls/plans/for_font", body).status() == status
    }
  })
}

test "a customer is refused a plan, and a disabled one's requests aren't in it" {
  play(() => {
    (admin, (ann, ann_id)) = (signed_in("admin"), invited("ann"))
    tern = font_with(admin, ann)
    expect ann.send(Server.plans.for_font(tern, 20, false)) fails e and e.kind is :forbidden

    admin.send(Server.people.set_disabled(ann_id, true))
    expect admin.send(Server.plans.for_font(tern, 20, false))
      == Plan { budget: 20, both_cases: false, steps: [], unused: 20, considered: 0 }
  })
}
