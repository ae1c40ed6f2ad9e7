// Designers plan a font's next release. No plan is saved, so each is worked out afresh.
import calls { Seen }
import server/backend { Staff }
import ./access
import ./decline { Decline }
import ./desk
import ./planning { Budget, Step }
import ./progress
import ./ranking { Gap }
import ./releases
import ./state { State }

// `considered` counts the requests that there are to complete, whether or not the steps do.
pub data Plan { budget: Budget, both_cases: Bool, steps: List<Step>, unused: Int, considered: Int }

export query for_font(
  designer: Staff,
  db: State,
  font_id: Text,
  budget: Budget,
  both_cases: Bool,
) -> Plan {
  claim succeeds == (db.fonts.row(font_id) is not none)
  claim if succeeds {
    result.unused >= 0 and result.unused == budget - result.steps.sum(step => step.characters.size)
  }

  // Designers are never sent to draw a character twice, or one that they've already dealt with.
  claim if succeeds {
    planning.has_no_repeats(result.steps.map(step => step.characters))
  }

  claim if succeeds {
    every c: Char {
      if planning.draws(result.steps, c) { is_undecided(db, font_id, c) }
    }
  }

  // Wherever the plan is cut off, it has promised just what those steps would add to the release.
  claim if succeeds {
    desk.gaps_for(db, designer, font_id) returns gaps and every i, step in result.steps {
      taken = result.steps[..i + 1]
      step.total_characters == taken.sum(it => it.characters.size)
        and step.total_requests == taken.sum(it => it.completes)
        and step.total_requests
          == gaps.count(gap => is_gained(gap, taken, access.unreleased(db, designer, font_id)))
    }
  }

  font = access.font_to_work_on(db, designer, font_id)
  (unreleased, declines) = (access.unreleased(db, designer, font_id), db.declines_for(font_id))
  gaps = considered(desk.gaps_for(db, designer, font_id), unreleased, declines)
  steps = planning.steps(gaps, budget, partner => {
    both_cases
      and not (font.has(partner) or unreleased.has(partner) or decline.covers(declines, partner))
  })

  prove every gap in gaps {
    every c in gap.missing { is_undecided(db, font_id, c) }
  }

  prove every step in steps {
    every c in step.characters { is_undecided(db, font_id, c) }
  }

  prove every i in 0..steps.size { avoids(steps[..i + 1], declines) }

  unused = budget - steps.sum(step => step.characters.size)
  Plan { budget, both_cases, steps, unused, considered: gaps.size }
}

// What each request would still lack after the next release, if that's something and can be drawn.
fn considered(gaps: [Gap], unreleased: Set<Char>, declines: [Decline]) -> List<Gap> {
  claim every rest in result {
    every c in rest.missing {
      gaps.any(gap => gap.missing.has(c))
        and not unreleased.has(c)
        and not progress.is_declined(declines, c)
    }
  }

  // No plan could complete a request that's left out.
  claim every taken: List<Step> {
    if avoids(taken, declines) {
      result.count(rest => planning.is_completed(taken, rest))
        == gaps.count(gap => is_gained(gap, taken, unreleased))
    }
  }

  var kept = List<Gap>()
  for at, gap in gaps {
    invariant every taken: List<Step> {
      if avoids(taken, declines) {
        kept.count(rest => planning.is_completed(taken, rest))
          == gaps[..at].count(it => is_gained(it, taken, unreleased))
      }
    }

    rest = gap.without(unreleased)
    if not rest.missing.is_empty() and not rest.missing.any(c => decline.covers(declines, c)) {
      kept.push(rest)
    }
  }

  kept
}

// `seen` is the first steps of the plan on the designer's screen. Later ones are free to change.
export mutation gather(
  designer: Staff,
  edit db: State,
  font_id: Text,
  budget: Budget,
  both_cases: Bool,
  seen: Seen<List<Step>>,
) {
  // The next release gains just the characters that the designer saw, and nothing else changes.
  claim if fails { identical(db, old db) }
  claim identical(db, State { ..old db, unreleased: db.unreleased })
  claim db.unreleased.differs_only_at((old db).unreleased, font_id)
  claim if succeeds {
    every c: Char {
      db.is_gathered(font_id, c)
        == ((old db).is_gathered(font_id, c) or planning.draws(seen.value, c))
    }
  }

  // It then completes exactly as many more requests as those steps said.
  claim if succeeds {
    desk.gaps_for(old db, designer, font_id) returns gaps
      and gaps.count(gap => desk.is_fulfilled_next(gap, db, font_id))
        == gaps.count(gap => desk.is_fulfilled_next(gap, old db, font_id))
          + seen.value.sum(step => step.completes)
  }

  claim if succeeds {
    for_font(designer, old db, font_id, budget, both_cases) returns current
      and current.steps.starts_with(seen.value)
  }

  plan = for_font(designer, db, font_id, budget, both_cases)
  if seen.value.is_empty() { fail calls.invalid("Choose at least one step.") }
  steps = plan.steps.first_items(seen.value.size).list()
  seen.check_unchanged(steps, message: "The plan has changed since you saw it. Look at it again.")

  font = access.font_to_work_on(db, designer, font_id)
  additions = Set.of(steps.flat_map(step => copy step.characters))
  prove every c: Char { additions.has(c) == planning.draws(seen.value, c) }
  releases.extend_next(designer, edit db, font_id, font, additions)
}

// ## What the claims mean

// It isn't published, in the next release or declined.
spec fn is_undecided(db: State, font_id: Text, character: Char) -> Bool {
  db.fonts.row(font_id) is some(font)
    and not font.has(character)
    and not db.is_gathered(font_id, character)
    and not progress.is_declined(db.declines_for(font_id), character)
}

// The next release would complete the request with these steps, and wouldn't without them.
spec fn is_gained(gap: Gap, taken: [Step], unreleased: Set<Char>) -> Bool {
  is_short = any c in gap.missing { not unreleased.has(c) }
  is_short and every c in gap.missing { unreleased.has(c) or planning.draws(taken, c) }
}

spec fn avoids(taken: [Step], declines: [Decline]) -> Bool {
  every c: Char {
    not (planning.draws(taken, c) and progress.is_declined(declines, c))
  }
}
