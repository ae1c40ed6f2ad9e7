// Designers' decisions not to draw some characters, as they're saved.
import server/store
import ../share/visibility { counts_as_writing }

pub type Reason = Text
  where it.chars.any(counts_as_writing) and it.char_count() <= 500,
    "Give a reason, in up to 500 characters."

pub data Decline { characters: Set<Char>, reason: Reason, declined_at: Moment, designer_id: Text }

pub Decline is store.Row {
  version = 2

  fn upgrade(take old: DeclineV1) -> Decline {
    DeclineV1 { characters, reason, declined_at, designer_id } = take old
    Decline { characters, reason: Reason.of(reason) else no_reason, declined_at, designer_id }
  }
}

// A reason could once be nothing but invisible characters.
data DeclineV1 { characters: Set<Char>, reason: Text, declined_at: Moment, designer_id: Text }

pub DeclineV1 is store.Row

const no_reason: Reason = "No reason was given."

pub fn covers(declines: [Decline], character: Char) -> Bool {
  declines.any(decline => decline.characters.has(character))
}

// Whatever is still declined has a reason that it had before.
pub spec fn keeps_reasons(earlier: [Decline], later: [Decline]) -> Bool {
  every kept in later {
    any original in earlier {
      kept.reason == original.reason and every c in kept.characters { original.characters.has(c) }
    }
  }
}

// Returns what's left of `declines` once they no longer apply to the characters in `lifted`.
pub fn without(declines: [Decline], lifted: Set<Char>) -> List<Decline> {
  claim every c: Char {
    covers(result, c) == (covers(declines, c) and not lifted.has(c))
  }

  claim keeps_reasons(declines, result)

  declines
    .map(decline => Decline { ..decline, characters: decline.characters.difference(lifted) })
    .filter(decline => not decline.characters.is_empty())
}
