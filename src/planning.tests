import random
import ./helpers { spelled }
import ./ranking { gap_of }

// Gives each step as its characters and the requests that it completes.
pub fn written(listed: [Step]) -> Text {
  listed.map(step => "{spelled(step.characters)} {step.completes}").join(", ")
}

fn gaps_of(lacked: [Text]) -> List<Gap> { lacked.map(it => gap_of("ann", it)) }

fn planned(lacked: [Text], budget: Budget) -> Text { written(steps(gaps_of(lacked), budget)) }

pub const anns_texts: List<Text> = ["äö", "öä", "äöü", "åäö", "ñ", "ąęł", "ąęłż"]

expect planned([], 20) == "" and planned([""], 20) == "" and planned(["ab"], 1) == ""

test "a larger budget takes more steps, or larger ones, and is never padded" {
  expect planned(anns_texts, 4) == "äåö 3, ñ 1"
  expect planned(anns_texts, 7) == "äåö 3, ñ 1, ü 1"
  expect planned(anns_texts, 8) == "äåö 3, ñ 1, ü 1, ąęł 1"
  expect planned(anns_texts, each(9, 500)) == "äåö 3, ñ 1, ü 1, ąęłż 2"
  expect steps(gaps_of(anns_texts), 9).map(it => (it.total_characters, it.total_requests))
    == [(3, 3), (4, 4), (5, 5), (9, 7)]
}

test "a tie goes to the set that completes more, and then by Unicode's order" {
  expect planned(["a", "yz", "yz"], 3) == "yz 2, a 1"
  expect planned(["bc", "az", "ad"], 2) == "ad 1"
  expect planned(["\u{10000}", "\u{ff5a}"], 1) == "\u{ff5a} 1"
}

fn han(number: Int) -> Text { "{Char(0x4e00 + number)}" }

test "just the 200 smallest of the different sets are tried" {
  // The pair is much the best, but comes after each of the singles, whose repeats don't count.
  pairs: List<Text> = List.filled(10, "ab")
  singles = List.filled_by(200, i => han(i)).repeat(2)
  expect planned(pairs + singles.filter(it => it != han(0)), 2) == "ab 10"
  expect planned(pairs + singles, 3) == "{han(0)} 2, ab 10"

  // Among sets of one size, the last in Unicode's order has to wait.
  expect planned(singles + List.filled(10, han(200)), 2) == "{han(0)} 2, {han(200)} 10"
}

test "a set can take the whole of the largest budget" {
  (fits, too_large) = (List.filled_by(500, i => han(i)), List.filled_by(501, i => han(i)))
  expect planned([fits.join(""), too_large.join("")], 500) == "{fits.join("")} 1"
}

// ## A plain model, which follows NOTES.md word for word and uses none of the planner's code

pub fn model_steps(lacked: [List<Char>], budget: Int) -> List<Step> {
  var listed = List<Step>(), drawn = List<Char>()
  loop {
    remaining = lacked.map(it => it.filter(c => not drawn.has(c))).filter(it => not it.is_empty())
    fitting = Set.of(remaining.map(it => it.sorted()))
      .keys()
      .filter(set => { drawn.size + set.size <= budget })

    tried = fitting.sorted().sorted_by(set => set.size).first_items(200).list()
    scored = tried.map(set => (copy set, remaining.count(it => it.all(c => set.has(c)))))
    (best, completes) = scored.min_by(((set, count)) => {
      (scored.count(((other, more)) => more * set.size > count * other.size), -count, copy set)
    }) else return listed

    drawn.extend(best)
    listed.push(Step {
      characters: best,
      completes,
      total_characters: drawn.size,
      total_requests: completes + listed.sum(step => step.completes),
    })
  }
}

type Letter = a | b | c | d | e | f
type SmallBudget = Int where 1 <= it <= 7

test "a plan agrees with the model" (drawn: List<List<Letter>>, budget: SmallBudget) {
  gaps = gaps_of(drawn.map(letters => letters.map(it => it.name).join("")))
  expect steps(gaps, budget) == model_steps(gaps.map(it => copy it.missing), budget)
}

test "a plan agrees with the model when there are more sets than are tried" {
  var rng = random.new(each(1, 2, 3))
  gaps = gaps_of(List.filled_by(400, _ => {
    List.filled_by(2 + rng.below(4), _ => han(rng.below(24))).join("")
  }))

  expect Set.of(gaps.map(it => copy it.missing)).size > 300
  expect steps(gaps, 16) == model_steps(gaps.map(it => copy it.missing), 16)
}
