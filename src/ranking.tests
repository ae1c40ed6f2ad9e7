pub fn gap_of(customer_id: Str, missing: Str) -> Gap {
  Gap { customer_id, missing: Set.of(missing.chars.list()).keys().sorted() }
}

fn ranked(gaps: [Gap]) -> List<Text> {
  rank(gaps).map(it => "{it.character} {it.completes} {it.helps} {it.customers}")
}

expect ranked([]).is_empty() and ranked([gap_of("ann", "")]).is_empty()

test "completing one request beats helping three, and helping breaks a tie" {
  gaps = [
    gap_of("ann", "y"),
    gap_of("ann", "az"),
    gap_of("ann", "ab"),
    gap_of("bo", "ac"),
    gap_of("cy", "z"),
  ]

  expect ranked(gaps) == ["z 1 2 2", "y 1 1 1", "a 0 3 2", "b 0 1 1", "c 0 1 1"]
}

type Letter = a | b | c | d
type Customer = ann | bo | cy

test "the counts are what publishing each character would do" (
  drawn: List<(Customer, List<Letter>)>,
) {
  gaps =
    drawn.map(((customer, letters)) => gap_of(customer.name, letters.map(it => it.name).join("")))
  for demand in rank(gaps) {
    helped = gaps.filter(gap => gap.missing.has(demand.character))
    expect demand.completes == helped.count(gap => gap.missing.all(it => it == demand.character))
    expect demand.completes == completed_by(gaps, Set.of([demand.character]))
    expect demand.customers == Set.of(helped.map(gap => gap.customer_id)).size
  }
}
