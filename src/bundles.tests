import ./helpers { spelled }
import ./ranking { gap_of }

fn suggested(lacked: [Str]) -> List<Text> {
  best(lacked.map(it => gap_of("ann", it)), _ => true)
    .map(it => "{spelled(it.characters)} {it.completes}")
}

expect suggested([]).is_empty() and suggested(["", "a"]).is_empty()

test "a set also completes the requests that lack only part of it" {
  expect suggested(["ab", "ba", "a", "abc", ""]) == ["ab 3", "abc 4"]
}

test "the three that do the most for each character are suggested, the smaller first in a tie" {
  expect suggested(["wxyz", "wxyz", "abc", "pq", "def", "def", "def"])
    == ["def 3", "pq 1", "wxyz 2"]
}
