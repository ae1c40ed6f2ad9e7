// Designers' decisions not to draw some characters, as they're saved.
import unicode

pub type Reason = Text
  where not unicode.trim(it).is_empty() and it.char_count() <= 500,
    "Give a reason, in up to 500 characters."

pub data Decline { characters: Set<Char>, reason: Reason, declined_at: Moment, designer_id: Text }

pub fn covers(declines: [Decline], character: Char) -> Bool {
  declines.any(decline => decline.characters.has(character))
}

// Returns what's left of `declines` once they no longer apply to the characters in `lifted`.
pub fn without(declines: [Decline], lifted: Set<Char>) -> List<Decline> {
  declines
    .map(decline => Decline { ..decline, characters: decline.characters.difference(lifted) })
    .filter(decline => not decline.characters.is_empty())
}
