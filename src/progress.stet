// How far a font's published releases go toward a request.
import unicode
import ../share/characters
import ./decline { Decline }
import ./font { Font }
import ./request { Request }

// A request is `declined` when all that it still lacks has been.
pub type Status = open | partly_declined | declined | fulfilled

// The missing characters of a request that were declined for one reason.
pub data Refusal { characters: List<Char>, reason: Text }

// The characters of a request that one release brought.
pub data Delivery { key version: Text, published_at: Moment, notes: Text, characters: List<Char> }

// `missing` has the declined characters too. `deliveries` are those since the request was made,
// with the newest first.
pub data Progress {
  status: Status,
  missing: List<Char>,
  refusals: List<Refusal>,
  deliveries: List<Delivery>,
}

// This is the brief's rule, written without the code's helpers.
pub spec fn lacks(font: Font, text: Str, character: Char) -> Bool {
  unicode.nfc(text).chars.list().has(character)
    and not character.is_space()
    and every release in font.releases { not release.characters.has(character) }
}

pub fn of(request: Request, font: Font, declines: [Decline]) -> Progress {
  claim every c: Char {
    result.missing.has(c) == lacks(font, request.details.text, c)
  }

  claim (result.status is :fulfilled) == every c: Char { not lacks(font, request.details.text, c) }

  // A customer is never told that they have a character which isn't published, and never reads a
  // reason that's only about other people's characters.
  claim every delivery in result.deliveries {
    every c in delivery.characters { font.has(c) }
  }

  claim every refusal in result.refusals {
    not refusal.characters.is_empty() and every c in refusal.characters { result.missing.has(c) }
  }

  missing = missing_from(font, request.details.text)
  Progress {
    status: status_of(missing, declines),
    missing,
    refusals: refusals(missing, declines),
    deliveries: deliveries(request, font),
  }
}

pub fn missing_from(font: Font, text: Str) -> List<Char> {
  claim every c: Char { result.has(c) == lacks(font, text, c) }

  characters.needed_for(text).filter(character => not font.has(character))
}

pub fn status_of(missing: [Char], declines: [Decline]) -> Status {
  if missing.is_empty() { return :fulfilled }
  declined = missing.count(character => decline.covers(declines, character))
  if declined == 0 { :open } else if declined < missing.size { :partly_declined } else { :declined }
}

// A customer gets only the reasons that touch their own text.
fn refusals(missing: [Char], declines: [Decline]) -> List<Refusal> {
  declines
    .map(it => Refusal { characters: missing.filter(c => it.characters.has(c)), reason: it.reason })
    .filter(refusal => not refusal.characters.is_empty())
}

fn deliveries(request: Request, font: Font) -> List<Delivery> {
  needed = characters.needed_for(request.details.text)
  font.releases[request.earlier_releases..].reversed()
    .map(release => Delivery {
      version: release.version,
      published_at: release.published_at,
      notes: release.notes,
      characters: needed.filter(character => release.characters.has(character)),
    })
    .filter(delivery => not delivery.characters.is_empty())
}
