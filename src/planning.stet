// Which characters to draw when there's only time for some. A language needs several at once, so a
// plan goes a whole set at a time. Each step takes what's best by itself, and doesn't look ahead.
import ../share/characters { is_in_order }
import ./ranking { Gap }

const max_tried = 200

pub type Budget = Int where 1 <= it <= 500, "Enter a whole number from 1 to 500."

// `completes` leaves out the requests that earlier steps completed, and the totals include them.
pub data Step { characters: List<Char>, completes: Int, total_characters: Int, total_requests: Int }

// `gaps` are what the requests lack. A set also brings the partners that `may_bring` allows.
pub fn steps(gaps: [Gap], budget: Budget, may_bring: fn(Char) -> Bool) -> List<Step> {
  claim result.sum(step => step.characters.size) <= budget
  claim has_no_repeats(result.map(step => step.characters))
  claim every step in result {
    every c in step.characters { may_bring(c) or gaps.any(gap => gap.missing.has(c)) }
  }

  claim are_counted(result, gaps)

  var offers = List<List<Char>>()
  for gap in gaps {
    invariant every offer in offers {
      is_in_order(offer) and every c in offer { may_bring(c) or gaps.any(it => it.missing.has(c)) }
    }

    if gap.missing.size <= budget { offers.push(with_partners(gap.missing, may_bring)) }
  }

  counted(choose(offers, budget), gaps)
}

// This is only done once. A step takes a character and its partner together, so what's left of an
// offer is still what its request lacks, with their partners.
fn with_partners(missing: [Char], may_bring: fn(Char) -> Bool) -> List<Char> {
  claim is_in_order(result)
  claim every c in result { missing.has(c) or may_bring(c) }

  partners = missing.filter_map(characters.partner_of).filter(may_bring)
  characters.in_order(Set.of(missing + partners))
}

// Counts by the requests themselves, as the desk does for the next release.
fn counted(sets: [List<Char>], gaps: [Gap]) -> List<Step> {
  claim result.size == sets.size and every i, step in result { step.characters == sets[i] }
  claim are_counted(result, gaps)

  var listed = List<Step>(), drawn = Set<Char>(), completed = 0, size = 0
  for at, set in sets {
    invariant listed.size == at and every i, step in listed { step.characters == sets[i] }
    invariant every c: Char { drawn.has(c) == draws(listed, c) }
    invariant size == listed.sum(it => it.characters.size)
    invariant completed == listed.sum(it => it.completes)
    invariant are_counted(listed, gaps)

    spec earlier = listed
    drawn.extend(set)
    size += set.size
    total = ranking.completed_by(gaps, drawn)
    listed.push(Step {
      characters: set,
      completes: total - completed,
      total_characters: size,
      total_requests: total,
    })

    completed = total
    prove every i in 0..at { identical(listed[..i + 1], earlier[..i + 1]) }
    prove identical(listed[..at + 1], listed)
    prove every c: Char { drawn.has(c) == draws(listed, c) }
    prove gaps.count(gap => ranking.is_completed_by(gap, drawn))
      == gaps.count(gap => is_completed(listed, gap))
  }

  listed
}

// There's an offer for each request, in Unicode's order. Returns the set that each step takes.
fn choose(take offers: List<List<Char>>, budget: Budget) -> List<List<Char>> {
  proved require every offer in offers { is_in_order(offer) }
  claim result.sum(set => set.size) <= budget
  claim has_no_repeats(result)
  claim every set in result {
    every c in set { is_in_any(old offers, c) }
  }

  var sets = List<List<Char>>(), unused: Int = budget
  loop {
    invariant unused >= 0 and unused == budget - sets.sum(set => set.size) and has_no_repeats(sets)
    invariant every offer in offers {
      is_in_order(offer)
        and every c in offer { is_in_any(old offers, c) and not is_in_any(sets, c) }
    }

    // A step takes no more from an offer than from the budget, so one that's too large stays so.
    offers.retain(offer => 0 < offer.size <= unused)
    offers.sort_by(offer => (offer.size, offer[..]))
    if offers.is_empty() { return sets }

    best = copy offers[find_best(offers)]
    remove_from_each(edit offers, best)
    unused -= best.size
    sets.push(best)
  }
}

// `offers` are sorted by size and then by Unicode, so equal ones are together. An offer completes
// only its equals and smaller offers, and those come before it, so the rest needn't be looked at.
fn find_best(offers: [List<Char>]) -> Int {
  var tried = List<([Char], Int)>(), at = 0, best = 0, best_completes = 0
  while at < offers.size and tried.size < max_tried {
    set = offers[at][..]
    equals = offers[at..].partition_point(offer => offer == set)
    completes = equals + tried.sum(((part, count)) => if is_inside(part, set) { count } else { 0 })
    if at == 0 or beats(set, completes, offers[best], best_completes) {
      (best, best_completes) = (at, completes)
    }

    tried.push((set, equals))
    at += equals
  }

  best
}

// Two sets that tie on both counts have one size, so the earlier is first in Unicode's order.
fn beats(set: [Char], completes: Int, earlier: [Char], earlier_completes: Int) -> Bool {
  (completes * earlier.size, completes) > (earlier_completes * set.size, earlier_completes)
}

// Whether `part` is some of `whole` and not all. Both are in Unicode's order.
fn is_inside(part: [Char], whole: [Char]) -> Bool {
  if part.size >= whole.size { return false }
  var found = 0
  for character in whole {
    if character > part[found] { return false }
    if character == part[found] { found += 1 }
    if found == part.size { return true }
  }

  false
}

fn remove_from_each(edit offers: List<List<Char>>, drawn: [Char]) {
  proved require every offer in offers { is_in_order(offer) }
  claim offers.size == old offers.size
  claim every i, offer in offers {
    is_in_order(offer) and every c in offer { (old offers)[i].has(c) and not drawn.has(c) }
  }

  for edit offer in offers { remove_all(edit offer, drawn) }
}

fn remove_all(edit offer: List<Char>, drawn: [Char]) {
  proved require is_in_order(offer)
  claim is_in_order(offer)
  claim every c: Char { offer.has(c) == ((old offer).has(c) and not drawn.has(c)) }

  for character in drawn {
    at = offer.partition_point(it => it < character)
    if offer.get(at) == character { _ = offer.remove(at) }
  }
}

// ## What the claims mean

pub spec fn draws(listed: [Step], character: Char) -> Bool {
  any step in listed { step.characters.has(character) }
}

// The request lacks something, and the steps draw all of it.
pub spec fn is_completed(listed: [Step], gap: Gap) -> Bool {
  gap.missing.size > 0 and every c in gap.missing { draws(listed, c) }
}

// Wherever the plan is cut off, its counts add up to what's drawn and completed by then.
pub spec fn are_counted(listed: [Step], gaps: [Gap]) -> Bool {
  every i, step in listed {
    step.total_characters == listed[..i + 1].sum(it => it.characters.size)
      and step.total_requests == listed[..i + 1].sum(it => it.completes)
      and step.total_requests == gaps.count(gap => is_completed(listed[..i + 1], gap))
  }
}

// Each set is in Unicode's order, and no character is in two of them.
pub spec fn has_no_repeats(sets: [List<Char>]) -> Bool {
  every j, set in sets {
    is_in_order(set) and every i in 0..j {
      every c in set { not sets[i].has(c) }
    }
  }
}

spec fn is_in_any(sets: [List<Char>], character: Char) -> Bool {
  any set in sets { set.has(character) }
}
