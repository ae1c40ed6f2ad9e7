import calls { Seen }
import tasks
import server/scenarios { TestClient, checkpoint, wait }
import ../share/sample_text { SampleText }
import ./declines
import ./desk
import ./helpers {
  ask, invited, joined, look_again, next_release, published_font, release, signed_in,
  tern_with_requests, withdraw, written,
}
import ./main { play }
import ./people
import ./releases
import ./requests

with scenarios

fn served_plan(
  designer: TestClient,
  font_id: Str,
  budget: Budget,
  both_cases: Bool = false,
) -> Text {
  plan = designer.send(Server.plans.for_font(font_id, budget, both_cases))
  "{written(plan.steps)}; {plan.unused} unused"
}

test "a plan keeps to its budget, and says how much of it is unused" {
  play(() => {
    admin = signed_in("admin")
    tern = tern_with_requests(admin, joined("ann"))
    expect served_plan(admin, tern, 4) == "äåö 3, ñ 1; 0 unused"
    expect served_plan(admin, tern, 7) == "äåö 3, ñ 1, ü 1; 2 unused"
    expect served_plan(admin, tern, 8) == "äåö 3, ñ 1, ü 1, ąęł 1; 0 unused"
    expect served_plan(admin, tern, 9) == "äåö 3, ñ 1, ü 1, ąęłż 2; 0 unused"
    expect admin.send(Server.releases.next(tern)).characters.is_empty()
  })
}

test "the next release costs nothing, and a request that would lack a declined character is left out" {
  play(() => {
    admin = signed_in("admin")
    tern = tern_with_requests(admin, joined("ann"))
    admin.send(Server.releases.add(tern, "ä"))
    admin.send(Server.declines.add(tern, "ü ż", "No room."))
    expect served_plan(admin, tern, 9) == "ö 2, å 1, ñ 1, ąęł 1; 3 unused"

    admin.send(Server.releases.add(tern, "ü"))
    expect served_plan(admin, tern, 9) == "ö 3, å 1, ñ 1, ąęł 1; 3 unused"
  })
}

test "both cases are planned, apart from a partner that's published, gathered or declined" {
  play(() => {
    admin = signed_in("admin")
    tern = tern_with_requests(admin, joined("ann"))
    expect served_plan(admin, tern, 8, true) == "ÄÅÖäåö 3, Ññ 1; 0 unused"
    expect served_plan(admin, tern, 1, true) == "; 1 unused"

    match each("published", "gathered", "declined") {
      "published" => release(admin, tern, "Ñ")
      "gathered" => admin.send(Server.releases.add(tern, "Ñ"))
      else => admin.send(Server.declines.add(tern, "Ñ", "No room."))
    }

    expect served_plan(admin, tern, 1, true) == "ñ 1; 0 unused"
  })
}

test "some letters have no partner" {
  play(() => {
    admin = signed_in("admin")
    tern = tern_with_requests(admin, joined("ann"), ["é", "É", "ß", "ı", "ŋ", "\u{2126}"])
    admin.send(Server.declines.add(tern, "Ŋ", "No room."))
    expect served_plan(admin, tern, 10, true) == "Éé 2, ß 1, ı 1, ŋ 1, \u{2126} 1; 4 unused"
    expect served_plan(admin, tern, 1, true) == "ß 1; 0 unused"
  })
}

test "a budget is a whole number from 1 to 500" {
  play(() => {
    admin = signed_in("admin")
    tern = published_font(admin, "Tern")
    for (budget, status) in [
      ("0", 400), ("501", 400), ("-1", 400), ("2.5", 400), ("1", 200), ("500", 200),
    ] {
      body = "\{\"font_id\": \"{tern}\", \"budget\": {budget}, \"both_cases\": true}"
      expect admin.post("/_calls/plans/for_font", body).status() == status
    }
  })
}

test "a customer is refused a plan, and a disabled one's requests aren't in it" {
  play(() => {
    (admin, (ann, ann_id)) = (signed_in("admin"), invited("ann"))
    tern = tern_with_requests(admin, ann)
    expect ann.send(Server.plans.for_font(tern, 20, false)) fails e and e.kind is :forbidden
    expect gather_steps(ann, tern, 20, steps_for(admin, tern, 20)) fails e and e.kind is :forbidden

    admin.send(Server.people.set_disabled(ann_id, true))
    expect admin.send(Server.plans.for_font(tern, 20, false))
      == Plan { budget: 20, both_cases: false, steps: [], unused: 20, considered: 0 }
  })
}

// ## Gathering

fn steps_for(designer: TestClient, font_id: Str, budget: Budget) -> List<Step> {
  designer.send(Server.plans.for_font(font_id, budget, false)).steps
}

fn gather_steps(designer: TestClient, font_id: Str, budget: Budget, steps: [Step]) {
  designer.send(Server.plans.gather(font_id, budget, false, Seen.of(steps.list())))
}

test "a designer gathers a plan up to a step, and the customer hears nothing" {
  play(() => {
    (admin, ann) = (signed_in("admin"), joined("ann"))
    tern = tern_with_requests(admin, ann)
    (shown, since) = (ann.send(Server.requests.mine()), checkpoint())
    gather_steps(admin, tern, 9, steps_for(admin, tern, 9)[..2])
    expect next_release(admin, tern) == "äåñö"
    expect admin.send(Server.desk.totals(tern)).completed_by_next_release == 4
    expect served_plan(admin, tern, 9) == "ü 1, ąęłż 2; 4 unused"

    wait(1h)
    expect ann.send(Server.requests.mine()) == shown
    expect since.outgoing_calls("MAIL ann@example.com").is_empty()
  })
}

test "steps that the plan no longer begins with are refused" {
  play(() => {
    (admin, ann) = (signed_in("admin"), joined("ann"))
    tern = tern_with_requests(admin, ann)
    steps = steps_for(admin, tern, 4)
    withdraw(ann, "ñ")
    expect gather_steps(admin, tern, 4, steps) fails e and e.message == look_again
    expect next_release(admin, tern) == ""

    gather_steps(admin, tern, 4, steps[..1])
    expect next_release(admin, tern) == "äåö"
  })
}

test "a step whose count has changed is refused" {
  play(() => {
    (admin, ann) = (signed_in("admin"), joined("ann"))
    tern = tern_with_requests(admin, ann)
    steps = steps_for(admin, tern, 4)
    if each(true, false) { withdraw(ann, "öä") } else { _ = ask(ann, tern, "öåä") }
    expect gather_steps(admin, tern, 4, steps[..1]) fails e and e.message == look_again
    expect next_release(admin, tern) == ""
  })
}

test "steps can't be skipped, added or taken from another plan" {
  play(() => {
    admin = signed_in("admin")
    tern = tern_with_requests(admin, joined("ann"))
    steps = steps_for(admin, tern, 9)
    expect gather_steps(admin, tern, 9, []) fails e and e.message == "Choose at least one step."
    expect gather_steps(admin, tern, 9, steps[1..]) fails e and e.message == look_again
    expect gather_steps(admin, tern, 4, steps) fails e and e.message == look_again
    expect admin.send(Server.plans.gather(tern, 9, true, Seen.of(steps))) fails e
      and e.message == look_again
    expect next_release(admin, tern) == ""
  })
}

test "of two designers who gather a step at once, one is told to look again" {
  play(() => {
    designers = [signed_in("admin"), invited("dee", :designer).0]
    tern = tern_with_requests(designers[0], joined("ann"))
    seen = Seen.of(steps_for(designers[0], tern, 9)[..1].list())
    replies =
      tasks.map_index(2, i => designers[i].post_call(Server.plans.gather(tern, 9, false, seen)))
    expect replies.count(reply => reply.status() == 200) == 1
    expect replies.count(reply => reply.contains(look_again)) == 1
    expect next_release(designers[0], tern) == "äåö"
  })
}

test "gathering can't take a font past its limit" {
  play(() => {
    admin = signed_in("admin")
    tern = published_font(admin, "Tern", "U+F0000-FFFFC")  // 65,533 characters
    for text in ["a", "b", "c"] { _ = ask(admin, tern, SampleText.of(text) else never) }

    steps = steps_for(admin, tern, 3)
    expect gather_steps(admin, tern, 3, steps) fails e
      and e.message == "A font can have up to 65,535 characters."
    expect next_release(admin, tern) == ""

    gather_steps(admin, tern, 3, steps[..2])
    expect next_release(admin, tern) == "ab"
  })
}
