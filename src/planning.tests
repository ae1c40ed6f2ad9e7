import random
import unicode
import ./helpers { anns_texts, spelled, written }
import ./ranking { gap_of }

fn gaps_of(lacked: [Text]) -> List<Gap> { lacked.map(it => gap_of("ann", it)) }

fn planned(lacked: [Text], budget: Budget) -> Text {
  written(steps(gaps_of(lacked), budget, _ => false))
}

fn in_both_cases(lacked: [Text], budget: Budget, left_out: Str = "") -> Text {
  written(steps(gaps_of(lacked), budget, partner => not left_out.chars.has(partner)))
}

expect planned([], 20) == "" and planned([""], 20) == "" and planned(["ab"], 1) == ""

test "a larger budget takes more steps, or larger ones, and is never padded" {
  expect planned(anns_texts, 4) == "äåö 3, ñ 1"
  expect planned(anns_texts, 7) == "äåö 3, ñ 1, ü 1"
  expect planned(anns_texts, 8) == "äåö 3, ñ 1, ü 1, ąęł 1"
  expect planned(anns_texts, each(9, 500)) == "äåö 3, ñ 1, ü 1, ąęłż 2"
  expect steps(gaps_of(anns_texts), 9, _ => false)
      .map(it => (it.total_characters, it.total_requests))
    == [(3, 3), (4, 4), (5, 5), (9, 7)]
}

test "a tie goes to the set that completes more, and then by Unicode's order" {
  expect planned(["a", "yz", "yz"], 3) == "yz 2, a 1"
  expect planned(["bc", "az", "ad"], 2) == "ad 1"
  expect planned(["\u{10000}", "\u{ff5a}"], 1) == "\u{ff5a} 1"
}

test "a set brings its partners, which count toward its size" {
  expect in_both_cases(anns_texts, 8) == "ÄÅÖäåö 3, Ññ 1"
  expect in_both_cases(anns_texts, 1) == "" and in_both_cases(anns_texts, 1, "Ñ") == "ñ 1"
}

test "a partner can complete a request, and is drawn just once" {
  expect in_both_cases(["é", "É", "Éø"], 10) == "Éé 2, Øø 1"
}

test "partners are added before the smallest sets are picked" {
  // Without their capitals, these would be the 200 smallest.
  letters = List.filled_by(0x500, i => Char(0x80 + i)).filter(unicode.is_lower)
  cased = letters.filter(c => characters.partner_of(c) is not none)[..200].map(c => "{c}")
  expect in_both_cases(cased + List.filled(10, "12"), 2) == "12 10"
}

fn han(number: Int) -> Text { "{Char(0x4e00 + number)}" }

test "just the 200 smallest of the different sets are tried" {
  // The pair is much the best, but comes after each of the singles, whose repeats don't count.
  pairs: List<Text> = List.filled(10, "ab")
  singles = List.filled_by(200, i => han(i)).repeat(2)
  expect planned(pairs + singles.filter(it => it != han(0)), 2) == "ab 10"
  expect planned(pairs + singles, 3) == "{han(0)} 2, ab 10"

  // Among sets of one size, the last in Unicode's order has to wait.
  expect planned(singles + List.filled(10, han(200)), 2) == "{han(0)} 2, {han(200)} 10"
}

test "a set can take the whole of the largest budget" {
  (fits, too_large) = (List.filled_by(500, i => han(i)), List.filled_by(501, i => han(i)))
  expect planned([fits.join(""), too_large.join("")], 500) == "{fits.join("")} 1"
}

// ## A plain model, which follows NOTES.md word for word and uses none of the planner's code

// `partners` has each character that can bring another, and the one that it brings.
pub fn model_steps(lacked: [List<Char>], budget: Int, partners: [(Char, Char)]) -> List<Step> {
  var listed = List<Step>(), drawn = List<Char>()
  loop {
    remaining = lacked.map(it => it.filter(c => not drawn.has(c))).filter(it => not it.is_empty())
    offered = remaining.map(it => {
      brought = partners.filter(pair => it.has(pair.0) and not drawn.has(pair.1))
      Set.of(it + brought.map(pair => pair.1)).keys().sorted()
    })

    fitting = Set.of(offered).keys().filter(set => drawn.size + set.size <= budget)
    tried = fitting.sorted().sorted_by(set => set.size).first_items(200).list()
    scored = tried.map(set => (copy set, remaining.count(it => it.all(c => set.has(c)))))
    (best, completes) = scored.min_by(((set, count)) => {
      (scored.count(((other, more)) => more * set.size > count * other.size), -count, copy set)
    }) else return listed

    drawn.extend(best)
    listed.push(Step {
      characters: best,
      completes,
      total_characters: drawn.size,
      total_requests: completes + listed.sum(step => step.completes),
    })
  }
}

table Letter | text: Str {
  a          | "a"
  capital_a  | "A"
  b          | "b"
  capital_b  | "B"
  c          | "c"
  sharp_s    | "ß"
  ohm        | "\u{2126}"
}

type SmallBudget = Int where 1 <= it <= 8

// `cases` has each small letter that has a capital. Those in `left_out` can't be brought.
fn compare(lacked: [Text], budget: Budget, cases: Str, left_out: [Char]) {
  gaps = gaps_of(lacked)
  pairs = cases.chars.list().flat_map(c => [(c, Char(Int(c) - 32)), (Char(Int(c) - 32), c)])
  partners = pairs.filter(pair => not left_out.has(pair.1))
  expect steps(gaps, budget, c => partners.any(pair => pair.1 == c))
    == model_steps(gaps.map(it => copy it.missing), budget, partners)
}

test "a plan agrees with the model" (
  drawn: List<List<Letter>>,
  budget: SmallBudget,
  is_b_published: Bool,
) {
  published = if is_b_published { "B" } else { "" }
  lacked = drawn.map(letters => letters.map(it => it.text).filter(it => it != published).join(""))
  compare(lacked, budget, each("", "abc"), published.chars.list())
}

test "a plan agrees with the model when there are more sets than are tried" {
  var rng = random.new(each(1, 2, 3))
  letters = "abcdefghABCD0123456789".chars.list()
  lacked = List.filled_by(400, _ => {
    spelled(List.filled_by(2 + rng.below(4), _ => letters[rng.below(letters.size)]))
  })

  expect Set.of(gaps_of(lacked).map(it => copy it.missing)).size > 300
  compare(lacked, 16, each("", "abcdefgh"), ['H'])
}
