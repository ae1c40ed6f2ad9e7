// A language often lacks several characters, none of which completes a request by itself, so the
// ranking puts them low. This finds the sets that are worth drawing together.
import ./ranking { Gap }

// Each set that's tried is compared with every request, so only the smallest are.
const max_tried = 200
const max_suggested = 3

pub data Bundle { characters: List<Char>, completes: Int }

// Tries what each request lacks, and returns the sets that complete the most requests for each
// character drawn. `is_worth_trying` can rule a set out.
pub fn best(gaps: [Gap], is_worth_trying: fn([Char]) -> Bool) -> List<Bundle> {
  var usable = List<[Char]>()
  for gap in gaps {
    if gap.missing.size > 1 and is_worth_trying(gap.missing) { usable.push(gap.missing) }
  }

  var candidates = Set.of(usable).into_list()
  candidates.sort_by(candidate => (candidate.size, candidate))
  candidates.truncate(max_tried)

  var bundles = candidates.map(candidate => Bundle {
    characters: candidate,
    completes: ranking.completed_by(gaps, Set.of(candidate)),
  })

  bundles.sort_with((a, b) => a.completes * b.characters.size > b.completes * a.characters.size)
  bundles.truncate(max_suggested)
  bundles
}
