// Which missing characters would do the most good.

// What one request lacks.
pub data Gap { customer_id: Text, missing: Set<Char> }

// A character helps each request that lacks it, and completes those that lack nothing else.
pub data Demand { character: Char, completes: Int, helps: Int, customers: Int }

// Ties go in Unicode's order, so that the list doesn't shuffle while someone is reading it.
pub fn rank(gaps: [Gap]) -> List<Demand> {
  // Each missing character is listed, just once, and no other is.
  claim every c: Char {
    result.any(it => it.character == c) == gaps.any(gap => gap.missing.has(c))
  }

  claim every i, a in result {
    every j, b in result { i == j or a.character != b.character }
  }

  claim every demand in result {
    demand.helps == gaps.count(gap => gap.missing.has(demand.character))
      and demand.completes
        == gaps.count(gap => gap.missing.size == 1 and gap.missing.has(demand.character))
  }

  claim every i in 1..result.size {
    result[i - 1].completes > result[i].completes
      or (result[i - 1].completes == result[i].completes and result[i - 1].helps >= result[i].helps)
  }

  // Designers are never sent after a character that nobody lacks, or promised more than it can do.
  claim every demand in result { demand.helps >= 1 and demand.completes <= demand.helps }

  helps = tally(gaps)
  completes = tally(gaps.filter(gap => gap.missing.size == 1))
  customers = tally(one_for_each_customer(gaps))
  demands = helps.keys().map(character => Demand {
    character,
    completes: completes.get(character) else 0,
    helps: helps.get(character) else 0,
    customers: customers.get(character) else 0,
  })

  demands.sorted_by(it => (-it.completes, -it.helps, it.character))
}

// Counts the gaps that each character is in.
fn tally(gaps: [Gap]) -> Map<Char, Int> {
  claim every c: Char {
    (result.get(c) else 0) == gaps.count(gap => gap.missing.has(c))
  }

  claim every c: Char { result.has(c) == gaps.any(gap => gap.missing.has(c)) }

  var counts = Map<Char, Int>()
  for gap in gaps {
    for character in gap.missing { counts.get_or_insert(character, 0) += 1 }
  }

  counts
}

fn one_for_each_customer(gaps: [Gap]) -> List<Gap> {
  var lacked = Map<Text, Set<Char>>()
  for gap in gaps {
    lacked.get_or_insert(gap.customer_id, Set()).add_all(gap.missing)
  }

  lacked.map((customer_id, missing) => Gap { customer_id, missing })
}

// How many of the requests would be fulfilled if all of `additions` were published.
pub fn completed_by(gaps: [Gap], additions: Set<Char>) -> Int {
  gaps.count(gap => not gap.missing.is_empty() and additions.has_all(gap.missing))
}
