// What designers see of the requests as a whole.
import fields
import server/backend { Staff }
import ../share/characters { is_in_order }
import ./access { OwnedRequest }
import ./bundles { Bundle }
import ./decline { Decline }
import ./font { Font, FontDetails }
import ./progress
import ./ranking { Demand, Gap }
import ./state { State }

// A request for Chinese can lack thousands of characters, and the rest of them can wait.
const max_ranked = 1_000
const max_on_card = 6

pub data DeskFont {
  key id: Text,
  details: FontDetails,
  version: Text?,
  waiting: Int,
  most_wanted: List<Char>,
  unreleased: Int,
}

pub data Wanted {
  place: Int,
  character: Char,
  completes: Int,
  helps: Int,
  customers: Int,
  is_in_next_release: Bool,
}

pub Wanted is fields.Fields

// `total` counts the characters that didn't fit in `rows` too.
pub data Ranking { rows: List<Wanted>, total: Int, bundles: List<Bundle> }

pub data Totals { waiting: Int, fulfilled: Int, completed_by_next_release: Int }

export query fonts(designer: Staff, db: State) -> List<DeskFont> {
  access.all_fonts(db, designer).map(((id, font)) => {
    gaps = gaps_in(font, access.requests_for(db, designer, id))
    declines = db.declines_for(id)
    DeskFont {
      id,
      details: font.details,
      version: font.latest_version(),
      waiting: count_waiting(gaps, declines),
      most_wanted: still_wanted(gaps, declines).first_items(max_on_card).map(it => it.character),
      unreleased: access.unreleased(db, designer, id).size,
    }
  })
}

export query totals(designer: Staff, db: State, font_id: Text) -> Totals {
  claim succeeds == (db.fonts.row(font_id) is not none)
  claim if succeeds {
    any gaps: List<Gap> {
      are_gaps(gaps, db, font_id, false)
        and result.waiting == gaps.count(gap => is_waiting(gap, db.declines_for(font_id)))
        and result.fulfilled == gaps.count(gap => gap.missing.size == 0)
        and result.completed_by_next_release
          == gaps.count(gap => is_fulfilled_next(gap, db, font_id))
    }
  }

  gaps = gaps_for(db, designer, font_id)
  unreleased = access.unreleased(db, designer, font_id)
  prove gaps.count(gap => ranking.is_completed_by(gap, unreleased))
    == gaps.count(gap => is_fulfilled_next(gap, db, font_id))
  Totals {
    waiting: count_waiting(gaps, db.declines_for(font_id)),
    fulfilled: gaps.count(gap => gap.missing.is_empty()),
    completed_by_next_release: ranking.completed_by(gaps, unreleased),
  }
}

// With `looks_ahead`, this ranks what would still be missing once the next release was out.
export query wanted(designer: Staff, db: State, font_id: Text, looks_ahead: Bool) -> Ranking {
  claim succeeds == (db.fonts.row(font_id) is not none)
  claim if succeeds {
    any gaps: List<Gap> {
      are_gaps(gaps, db, font_id, looks_ahead) and any demands: List<Demand> {
        is_ranking(demands, gaps, db.declines_for(font_id))
          and result.total == demands.size
          and are_rows(result.rows, demands)
      }
    }
  }

  claim if succeeds {
    every row in result.rows {
      row.is_in_next_release == db.is_gathered(font_id, row.character)
    }
  }

  // Designers are never sent to draw what they've already published or declined.
  claim if succeeds {
    every row in result.rows {
      db.fonts.row(font_id) is some(font)
        and not font.has(row.character)
        and not progress.is_declined(db.declines_for(font_id), row.character)
    }
  }

  (unreleased, declines) = (access.unreleased(db, designer, font_id), db.declines_for(font_id))
  var gaps = gaps_for(db, designer, font_id)
  if looks_ahead { fill(edit gaps, unreleased) }

  demands = still_wanted(gaps, declines)
  proof gaps_are_unpublished(gaps, db, font_id, looks_ahead)
  suggested = bundles.best(gaps, set => {
    not set.all(character => unreleased.has(character))
      and not set.any(character => decline.covers(declines, character))
  })

  Ranking { rows: rows_for(demands, unreleased), total: demands.size, bundles: suggested }
}

fn rows_for(demands: [Demand], unreleased: Set<Char>) -> List<Wanted> {
  claim are_rows(result, demands)
  claim every row in result { row.is_in_next_release == unreleased.has(row.character) }

  var rows = List<Wanted>()
  for i, Demand { character, completes, helps, customers } in demands.first_items(max_ranked) {
    is_in_next_release = unreleased.has(character)
    rows.push(Wanted { place: i + 1, character, completes, helps, customers, is_in_next_release })
  }

  rows
}

fn fill(edit gaps: List<Gap>, additions: Set<Char>) {
  claim gaps.size == old gaps.size
  claim every i, gap in gaps {
    gap.customer_id == (old gaps)[i].customer_id and every c: Char {
      gap.missing.has(c) == ((old gaps)[i].missing.has(c) and not additions.has(c))
    }
  }

  for edit gap in gaps { gap = gap.without(additions) }
}

// Declined characters are dropped after the ranking and not before it, since a request that lacks
// one can't be completed by any other.
fn still_wanted(gaps: [Gap], declines: [Decline]) -> List<Demand> {
  claim is_ranking(result, gaps, declines)

  var demands = ranking.rank(gaps)
  demands.retain(demand => not decline.covers(declines, demand.character))
  demands
}

fn count_waiting(gaps: [Gap], declines: [Decline]) -> Int {
  claim result == gaps.count(gap => is_waiting(gap, declines))

  gaps.count(gap => gap.missing.any(character => not decline.covers(declines, character)))
}

pub fn gaps_for(db: State, designer: Staff, font_id: Str) -> List<Gap> {
  claim succeeds == (db.fonts.row(font_id) is not none)
  claim if succeeds { are_gaps(result, db, font_id, false) }

  gaps_in(access.font_to_work_on(db, designer, font_id), access.requests_for(db, designer, font_id))
}

fn gaps_in(font: Font, requests: [OwnedRequest]) -> List<Gap> {
  claim result.size == requests.size
  claim every i, gap in result {
    gap.customer_id == requests[i].customer_id and every c: Char {
      gap.missing.has(c) == progress.lacks(font, requests[i].request.details.text, c)
    }
  }

  requests.map(it => Gap(it.customer_id, progress.missing_from(font, it.request.details.text)))
}

// ## What the claims above mean

// There's a gap for each request that counts, with its customer and just what it lacks.
spec fn are_gaps(gaps: [Gap], db: State, font_id: Text, looks_ahead: Bool) -> Bool {
  font = db.fonts.row(font_id) else return false
  counted = db.counted_requests(font_id)
  gaps.size == counted.size and every i, gap in gaps {
    is_in_order(gap.missing) and gap.customer_id == counted[i].1.owner and every c: Char {
      gap.missing.has(c)
        == (progress.lacks(font, state.inside(counted[i].1).details.text, c)
          and not (looks_ahead and db.is_gathered(font_id, c)))
    }
  }
}

// It has each missing character that isn't declined, and no other, with exact counts and in order.
spec fn is_ranking(demands: [Demand], gaps: [Gap], declines: [Decline]) -> Bool {
  has_each = every c: Char {
    demands.any(it => it.character == c)
      == (gaps.any(gap => gap.missing.has(c)) and not progress.is_declined(declines, c))
  }

  is_ranked = every j in 0..demands.size {
    every i in 0..j { ranking.outranks(demands[i], demands[j]) }
  }

  has_each and is_ranked and every demand in demands { ranking.is_exact(demand, gaps) }
}

// They're the first thousand demands, numbered from 1.
spec fn are_rows(rows: [Wanted], demands: [Demand]) -> Bool {
  rows.size == min(demands.size, 1_000) and every i, row in rows {
    row.place == i + 1
      and row.character == demands[i].character
      and row.completes == demands[i].completes
      and row.helps == demands[i].helps
      and row.customers == demands[i].customers
  }
}

// A request is waiting while it lacks something that hasn't been declined.
spec fn is_waiting(gap: Gap, declines: [Decline]) -> Bool {
  any c in gap.missing { not progress.is_declined(declines, c) }
}

// It isn't fulfilled yet, and all that it lacks is in the next release.
pub spec fn is_fulfilled_next(gap: Gap, db: State, font_id: Text) -> Bool {
  gap.missing.size > 0 and every c in gap.missing { db.is_gathered(font_id, c) }
}

proof fn gaps_are_unpublished(gaps: [Gap], db: State, font_id: Text, looks_ahead: Bool) {
  require are_gaps(gaps, db, font_id, looks_ahead)
  claim db.fonts.row(font_id) is some(font) and every c: Char {
    if gaps.any(gap => gap.missing.has(c)) { not font.has(c) }
  }
}
