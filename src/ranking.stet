// Which missing characters would do the most good.
import ../share/characters { is_in_order }

// What one request lacks. A call holds one of these for every request, and a Set would take ten
// times the memory.
pub type Gap { pub readonly customer_id: Text, pub readonly missing: List<Char> }
  // So each character is listed once.
  claim is_in_order(@missing)

pub fn Gap.new(take customer_id: Text, take missing: List<Char>) -> Gap {
  proved require is_in_order(missing)

  Gap { customer_id, missing }
}

// What it would lack once `additions` were published.
pub fn Gap.without(self, additions: Set<Char>) -> Gap {
  claim result.customer_id == @customer_id
  claim every c: Char {
    result.missing.has(c) == (@missing.has(c) and not additions.has(c))
  }

  Gap { customer_id: @customer_id, missing: @missing.filter(c => not additions.has(c)) }
}

// A character helps each request that lacks it, and completes those that lack nothing else.
pub data Demand { character: Char, completes: Int, helps: Int, customers: Int }

// Whether the demand's three counts are right.
pub spec fn is_exact(demand: Demand, gaps: [Gap]) -> Bool {
  demand.helps == gaps.count(gap => gap.missing.has(demand.character))
    and demand.completes
      == gaps.count(gap => gap.missing.size == 1 and gap.missing.has(demand.character))
    and demand.customers == customers_lacking(demand.character, gaps)
}

// A customer is counted at the first of their requests that lacks the character.
pub spec fn customers_lacking(character: Char, gaps: [Gap]) -> Int {
  last = gaps.last() else return 0
  earlier = gaps[..gaps.size - 1]
  is_first = last.missing.has(character) and not is_lacked_by(last.customer_id, character, earlier)
  customers_lacking(character, earlier) + if is_first { 1 } else { 0 }
}

spec fn is_lacked_by(customer_id: Text, character: Char, gaps: [Gap]) -> Bool {
  any gap in gaps {
    gap.customer_id == customer_id and gap.missing.has(character)
  }
}

// Ties go in Unicode's order, so that the list doesn't shuffle while someone is reading it.
pub spec fn outranks(a: Demand, b: Demand) -> Bool {
  if a.completes != b.completes { return a.completes > b.completes }
  if a.helps != b.helps { return a.helps > b.helps }
  a.character < b.character
}

pub fn rank(gaps: [Gap]) -> List<Demand> {
  // Each missing character is listed, just once, and no other is.
  claim every c: Char {
    result.any(it => it.character == c) == gaps.any(gap => gap.missing.has(c))
  }

  claim every i, a in result {
    every j, b in result { i == j or a.character != b.character }
  }

  claim every demand in result { is_exact(demand, gaps) }
  claim every j in 0..result.size {
    every i in 0..j { outranks(result[i], result[j]) }
  }

  // Designers are never sent after a character that nobody lacks, or promised more than it can do.
  claim every demand in result { demand.helps >= 1 and demand.completes <= demand.helps }

  var demands = demands_in(gaps)
  demands.sort_by(it => (-it.completes, -it.helps, it.character))
  demands
}

fn demands_in(gaps: [Gap]) -> List<Demand> {
  claim every c: Char {
    result.any(it => it.character == c) == gaps.any(gap => gap.missing.has(c))
  }

  claim every i, a in result {
    every j, b in result { i == j or a.character != b.character }
  }

  claim every demand in result { is_exact(demand, gaps) }

  helps = tally(gaps)
  completes = tally(gaps.filter(gap => gap.missing.size == 1))
  customers = count_customers(gaps)
  prove every c: Char {
    (completes.get(c) else 0) == gaps.count(gap => gap.missing.size == 1 and gap.missing.has(c))
  }

  helps.keys().map(character => Demand {
    character,
    completes: completes.get(character) else 0,
    helps: helps.get(character) else 0,
    customers: customers.get(character) else 0,
  })
}

// Counts the gaps that each character is in.
fn tally(gaps: [Gap]) -> Map<Char, Int> {
  claim every c: Char {
    (result.get(c) else 0) == gaps.count(gap => gap.missing.has(c))
  }

  claim every c: Char { result.has(c) == gaps.any(gap => gap.missing.has(c)) }

  var counts = Map<Char, Int>()
  for gap in gaps { count_once(edit counts, gap.missing) }
  counts
}

fn count_customers(gaps: [Gap]) -> Map<Char, Int> {
  claim every c: Char { (result.get(c) else 0) == customers_lacking(c, gaps) }

  var lacked = Map<Text, List<Char>>()
  for at, gap in gaps {
    invariant every id: Text {
      every c: Char {
        (lacked.get(id) is some(missing) and missing.has(c)) == is_lacked_by(id, c, gaps[..at])
      }
    }

    invariant every c: Char {
      lacked.entry_list().count(entry => entry.value.has(c)) == customers_lacking(c, gaps[..at])
    }

    lacked.get_or_insert(gap.customer_id, []).extend(gap.missing)
  }

  var counts = Map<Char, Int>()
  for _, missing in lacked {
    invariant every c: Char {
      (counts.get(c) else 0)
        == lacked.entry_list()[..lacked.size - _rest.size()].count(entry => entry.value.has(c))
    }

    count_once(edit counts, missing)
  }

  counts
}

// Adds one for each of the characters, however often it's listed.
fn count_once(edit counts: Map<Char, Int>, characters: [Char]) {
  claim every c: Char {
    (counts.get(c) else 0) == ((old counts).get(c) else 0) + if characters.has(c) { 1 } else { 0 }
  }

  claim every c: Char { counts.has(c) == ((old counts).has(c) or characters.has(c)) }

  for character in Set.of(characters) { counts.get_or_insert(character, 0) += 1 }
}

pub spec fn is_completed_by(gap: Gap, additions: Set<Char>) -> Bool {
  gap.missing.size > 0 and every c in gap.missing { additions.has(c) }
}

// How many of the requests would be fulfilled if all of `additions` were published.
pub fn completed_by(gaps: [Gap], additions: Set<Char>) -> Int {
  claim result == gaps.count(gap => is_completed_by(gap, additions))

  gaps.count(gap => not gap.missing.is_empty() and gap.missing.all(c => additions.has(c)))
}
