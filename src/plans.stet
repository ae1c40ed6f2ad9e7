// Designers plan a font's next release. No plan is saved, so each is worked out afresh.
import calls { Seen }
import server/backend { Staff }
import ./access
import ./decline
import ./desk
import ./planning { Budget, Step }
import ./releases
import ./state { State }

// `considered` counts the requests that there are to complete, whether or not the steps do.
pub data Plan { budget: Budget, both_cases: Bool, steps: List<Step>, unused: Int, considered: Int }

export query for_font(
  designer: Staff,
  db: State,
  font_id: Text,
  budget: Budget,
  both_cases: Bool,
) -> Plan {
  font = access.font_to_work_on(db, designer, font_id)
  (unreleased, declines) = (access.unreleased(db, designer, font_id), db.declines_for(font_id))
  var gaps = desk.gaps_for(db, designer, font_id)
  desk.fill(edit gaps, unreleased)
  gaps.retain(gap => {
    not gap.missing.is_empty() and not gap.missing.any(c => decline.covers(declines, c))
  })

  steps = planning.steps(gaps, budget, partner => {
    both_cases
      and not (font.has(partner) or unreleased.has(partner) or decline.covers(declines, partner))
  })

  unused = budget - steps.sum(step => step.characters.size)
  Plan { budget, both_cases, steps, unused, considered: gaps.size }
}

// `seen` is the first steps of the plan on the designer's screen. Later ones are free to change.
export mutation gather(
  designer: Staff,
  edit db: State,
  font_id: Text,
  budget: Budget,
  both_cases: Bool,
  seen: Seen<List<Step>>,
) {
  plan = for_font(designer, db, font_id, budget, both_cases)
  if seen.value.is_empty() { fail calls.invalid("Choose at least one step.") }
  steps = plan.steps.first_items(seen.value.size).list()
  seen.check_unchanged(steps, message: "The plan has changed since you saw it. Look at it again.")

  font = access.font_to_work_on(db, designer, font_id)
  additions = Set.of(steps.flat_map(step => copy step.characters))
  releases.extend_next(designer, edit db, font_id, font, additions)
}
