// What designers see of the requests as a whole.
import fields
import server/backend { Staff }
import ./access { OwnedRequest }
import ./bundles { Bundle }
import ./decline { Decline }
import ./font { Font, FontDetails }
import ./progress
import ./ranking { Demand, Gap }
import ./state { State }

// A request for Chinese can lack thousands of characters, and the rest of them can wait.
const max_ranked = 1_000
const max_on_card = 6

pub data DeskFont {
  key id: Text,
  details: FontDetails,
  version: Text?,
  waiting: Int,
  most_wanted: List<Char>,
  unreleased: Int,
}

pub data Wanted {
  place: Int,
  character: Char,
  completes: Int,
  helps: Int,
  customers: Int,
  is_in_next_release: Bool,
}

pub Wanted is fields.Fields

// `total` counts the characters that didn't fit in `rows` too.
pub data Ranking { rows: List<Wanted>, total: Int, bundles: List<Bundle> }

pub data Totals { waiting: Int, fulfilled: Int, completed_by_next_release: Int }

export query fonts(designer: Staff, db: State) -> List<DeskFont> {
  access.all_fonts(db, designer).map(((id, font)) => {
    gaps = gaps_in(font, access.requests_for(db, designer, id))
    declines = db.declines_for(id)
    DeskFont {
      id,
      details: font.details,
      version: font.latest_version(),
      waiting: count_waiting(gaps, declines),
      most_wanted: first(still_wanted(gaps, declines), max_on_card).map(demand => demand.character),
      unreleased: access.unreleased(db, designer, id).size,
    }
  })
}

export query totals(designer: Staff, db: State, font_id: Text) -> Totals {
  gaps = gaps_for(db, designer, font_id)
  Totals {
    waiting: count_waiting(gaps, db.declines_for(font_id)),
    fulfilled: gaps.count(gap => gap.missing.is_empty()),
    completed_by_next_release: ranking.completed_by(gaps, access.unreleased(db, designer, font_id)),
  }
}

// With `looks_ahead`, this ranks what would still be missing once the next release was out.
export query wanted(designer: Staff, db: State, font_id: Text, looks_ahead: Bool) -> Ranking {
  (unreleased, declines) = (access.unreleased(db, designer, font_id), db.declines_for(font_id))
  var gaps = gaps_for(db, designer, font_id)
  if looks_ahead {
    for edit gap in gaps {
      gap.missing.retain(character => not unreleased.has(character))
    }
  }

  demands = still_wanted(gaps, declines)
  var rows = List<Wanted>()
  for i, Demand { character, completes, helps, customers } in first(demands, max_ranked) {
    is_in_next_release = unreleased.has(character)
    rows.push(Wanted { place: i + 1, character, completes, helps, customers, is_in_next_release })
  }

  suggested = bundles.best(gaps, set => {
    not unreleased.has_all(set) and not set.any(character => decline.covers(declines, character))
  })

  Ranking { rows, total: demands.size, bundles: suggested }
}

// Declined characters are dropped after the ranking and not before it, since a request that lacks
// one can't be completed by any other.
fn still_wanted(gaps: [Gap], declines: [Decline]) -> List<Demand> {
  ranking.rank(gaps).filter(demand => not decline.covers(declines, demand.character))
}

// A request is waiting while it lacks something that hasn't been declined.
fn count_waiting(gaps: [Gap], declines: [Decline]) -> Int {
  gaps.count(gap => gap.missing.any(character => not decline.covers(declines, character)))
}

fn gaps_for(db: State, designer: Staff, font_id: Str) -> List<Gap> {
  gaps_in(access.font_to_work_on(db, designer, font_id), access.requests_for(db, designer, font_id))
}

fn gaps_in(font: Font, requests: [OwnedRequest]) -> List<Gap> {
  claim result.size == requests.size
  claim every i, gap in result {
    every c: Char {
      gap.missing.has(c) == progress.lacks(font, requests[i].request.details.text, c)
    }
  }

  requests.map(owned => Gap {
    customer_id: owned.customer_id,
    missing: Set.of(progress.missing_from(font, owned.request.details.text)),
  })
}

fn first<T>(items: [T], count: Size) -> [T] { items[..min(count, items.size)] }
