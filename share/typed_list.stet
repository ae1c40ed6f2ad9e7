// Reads the lists of characters that designers type. A list has words with white space between
// them, and each word is one of these:
// - Some characters, as in `ŋŊ!?`.
// - A run of letters or digits, as in `a-z` or `α–ω`.
// - A code or a range of codes, as in `U+0301` or `U+0400-045F`.
// A comma straight after a run or a code acts as a space.
import unicode
import ./characters
import ./visibility

// An OpenType font has room for no more glyphs than this.
pub const max_characters = 65_535

pub data Mistake { message: Text }

pub fn read(list: Str) -> Set<Char> {
  // A designer never publishes, declines or strikes a character that they didn't list.
  claim if succeeds {
    every c in result {
      any word in unicode.words(list) { accounts_for(word, c) }
    }
  }

  var found = Set<Char>()
  for word in unicode.words(list) {
    check_nothing_joins(word)
    var rest = word
    while not rest.is_empty() {
      invariant every c in found {
        any it in unicode.words(list) { accounts_for(it, c) }
      }

      invariant every c: Char {
        if accounts_for(rest, c) { accounts_for(word, c) }
      }

      (listed, after) = read_first(rest)
      found.extend(listed)
      if found.size > max_characters { fail too_many() }
      rest = after
    }
  }

  found
}

pub fn too_many() -> Mistake {
  Mistake { message: "A font can have up to {max_characters.with_commas()} characters." }
}

// Nothing says whether z and then an accent meant those two or ź, so the designer has to.
fn check_nothing_joins(word: Str) {
  typed = word.chars.list()
  if not would_join(typed) { return }

  // The pair is the ends of the first stretch that would join. Other accents may lie between them.
  second = typed.size.partition_point(at => not would_join(typed[..at + 1]))
  first = second.partition_point(at => would_join(typed[at..second + 1])) - 1
  pair = "{characters.code_of(typed[first])} and {characters.code_of(typed[second])}"
  fail Mistake {
    message: "{pair} would join. Put a space between them, or type the joined letter.",
  }
}

// Composing also puts loose accents in order, which joins nothing.
fn would_join(typed: [Char]) -> Bool {
  composed = characters.composed(Text.from_chars(typed)).chars.list()
  composed != typed and composed.sorted() != typed.sorted()
}

// Returns the characters that `word` starts with, and what's left of it. Only a run or a code ends
// at a comma.
fn read_first(word: Str) -> (List<Char>, Str) {
  claim if succeeds {
    every c: Char {
      if result.0.has(c) or accounts_for(result.1, c) { accounts_for(word, c) }
    }
  }

  (start, after_comma) = word.cut(',')
  listed = read_run_or_codes(start) else return (word.chars.list(), "")
  (listed, after_comma else "")
}

// Returns none for plain characters.
fn read_run_or_codes(word: Str) -> List<Char>? {
  claim if succeeds and result is some(listed) {
    every c in listed { spans(word, c) }
  }

  if word.upper_ascii().starts_with("U+") {
    return read_codes(word) else fail Mistake {
      message: "“{word.first_bytes(40)}” isn’t a code such as U+014B, or a range such as U+0400-045F.",
    }
  }

  [from, '-' | '–', to] = word.chars.list() else return none
  if not [from, to].all(c => unicode.is_letter(c) or unicode.is_digit(c)) { return none }
  read_run(from, to) else fail Mistake {
    message: "“{word}” isn’t a run. Use a range of codes such as U+0400-045F, or put spaces around the dash.",
  }
}

// A range leaves out the codes that no font would draw.
fn read_codes(word: Str) -> List<Char>? {
  (first, rest) = word.cut('-')
  from = try read_code(first)
  if rest is none { return [from].filter(c => not c.is_space()) }
  to = try read_code(try rest)
  if from > to { return none }
  between(from, to).filter(c => {
    not c.is_space() and unicode.category(c) is not :control | :unassigned
  })
}

fn read_code(code: Str) -> Char? {
  upper = code.upper_ascii()
  digits = upper.strip_prefix("U+") else upper[..]
  Char.of(try u32.of(try digits.parse_digits(16)))
}

// A run has only its ends' kind of character, so `À-Ý` leaves out the × that Unicode puts among
// those letters.
fn read_run(from: Char, to: Char) -> List<Char>? {
  if from >= to or not are_alike(from, to) { return none }
  between(from, to).filter(c => are_alike(from, c))
}

fn are_alike(a: Char, b: Char) -> Bool {
  unicode.category(a) == unicode.category(b) and unicode.script(a) == unicode.script(b)
}

fn between(from: Char, to: Char) -> List<Char> {
  claim every c in result { from <= c <= to }

  var run = List<Char>()
  for code in Int(from)..=Int(to) {
    if Char.of(u32(code)) is some(character) { run.push(character) }
  }

  run
}

// Writes a list that `read` gives the same characters for.
pub fn write(listed: [Char]) -> Text {
  listed.map(c => if visibility.needs_code(c) { characters.code_of(c) } else { "{c}" }).join(" ")
}

// ## What the claims mean

// The character was typed in the word, or lies between the ends of a run or of codes that were.
spec fn accounts_for(word: Str, c: Char) -> Bool {
  decreases word.size

  if word.is_empty() { return false }
  (start, rest) = word.cut(',')
  word.chars.list().has(c) or spans(start, c) or (rest is some(later) and accounts_for(later, c))
}

spec fn spans(part: Str, c: Char) -> Bool {
  if part.upper_ascii().starts_with("U+") {
    (first, last) = part.cut('-')
    read_code(first) is some(from) and read_code(last else first) is some(to) and from <= c <= to
  } else {
    typed = part.chars.list()
    typed.size == 3 and typed[1] is '-' | '–' and typed[0] <= c <= typed[2]
  }
}
