// Which characters to draw when there's only time for some. A language needs several at once, so a
// plan goes a whole set at a time. Each step takes what's best by itself, and doesn't look ahead.
import ../share/characters
import ./ranking { Gap }

const max_tried = 200

pub type Budget = Int where 1 <= it <= 500, "Enter a whole number from 1 to 500."

// `completes` leaves out the requests that earlier steps completed, and the totals include them.
pub data Step { characters: List<Char>, completes: Int, total_characters: Int, total_requests: Int }

// `gaps` are what the requests lack. A set also brings the partners that `may_bring` allows.
pub fn steps(gaps: [Gap], budget: Budget, may_bring: fn(Char) -> Bool) -> List<Step> {
  var offers = List<List<Char>>()
  for gap in gaps {
    if gap.missing.size <= budget { offers.push(with_partners(gap.missing, may_bring)) }
  }

  counted(choose(offers, budget), gaps)
}

// This is only done once. A step takes a character and its partner together, so what's left of an
// offer is still what its request lacks, with their partners.
fn with_partners(missing: [Char], may_bring: fn(Char) -> Bool) -> List<Char> {
  partners = missing.filter_map(characters.partner_of).filter(may_bring)
  characters.in_order(Set.of(missing + partners))
}

// Counts by the requests themselves, as the desk does for the next release.
fn counted(sets: [List<Char>], gaps: [Gap]) -> List<Step> {
  var listed = List<Step>(), drawn = Set<Char>(), completed = 0
  for set in sets {
    drawn.extend(set)
    total = ranking.completed_by(gaps, drawn)
    listed.push(Step {
      characters: set,
      completes: total - completed,
      total_characters: drawn.size,
      total_requests: total,
    })

    completed = total
  }

  listed
}

// There's an offer for each request, in Unicode's order. Returns the set that each step takes.
fn choose(take offers: List<List<Char>>, budget: Budget) -> List<List<Char>> {
  var sets = List<List<Char>>(), unused: Int = budget
  loop {
    // A step takes no more from an offer than from the budget, so one that's too large stays so.
    offers.retain(offer => 0 < offer.size <= unused)
    offers.sort_by(offer => (offer.size, offer[..]))
    if offers.is_empty() { return sets }

    best = copy offers[find_best(offers)]
    for edit offer in offers { remove_all(edit offer, best) }
    unused -= best.size
    sets.push(best)
  }
}

// `offers` are sorted by size and then by Unicode, so equal ones are together. An offer completes
// only its equals and smaller offers, and those come before it, so the rest needn't be looked at.
fn find_best(offers: [List<Char>]) -> Int {
  var tried = List<([Char], Int)>(), at = 0, best = 0, best_completes = 0
  while at < offers.size and tried.size < max_tried {
    set = offers[at][..]
    equals = offers[at..].partition_point(offer => offer == set)
    completes = equals + tried.sum(((part, count)) => if is_inside(part, set) { count } else { 0 })
    if at == 0 or beats(set, completes, offers[best], best_completes) {
      (best, best_completes) = (at, completes)
    }

    tried.push((set, equals))
    at += equals
  }

  best
}

// Two sets that tie on both counts have one size, so the earlier is first in Unicode's order.
fn beats(set: [Char], completes: Int, earlier: [Char], earlier_completes: Int) -> Bool {
  (completes * earlier.size, completes) > (earlier_completes * set.size, earlier_completes)
}

// Whether `part` is some of `whole` and not all. Both are in Unicode's order.
fn is_inside(part: [Char], whole: [Char]) -> Bool {
  if part.size >= whole.size { return false }
  var found = 0
  for character in whole {
    if character > part[found] { return false }
    if character == part[found] { found += 1 }
    if found == part.size { return true }
  }

  false
}

fn remove_all(edit offer: List<Char>, drawn: [Char]) {
  for character in drawn {
    at = offer.partition_point(it => it < character)
    if offer.get(at) == character { _ = offer.remove(at) }
  }
}
