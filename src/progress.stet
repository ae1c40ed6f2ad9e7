// How far a font's published releases go toward a request.
import unicode
import ../share/characters
import ./font { Font }
import ./request { Request }

pub type Status = open | fulfilled

// The characters of a request that one release brought.
pub data Delivery { key version: Text, published_at: Moment, notes: Text, characters: List<Char> }

// `deliveries` are those since the request was made, with the newest first.
pub data Progress { status: Status, missing: List<Char>, deliveries: List<Delivery> }

// This is the brief's rule, written without the code's helpers.
pub spec fn lacks(font: Font, text: Str, character: Char) -> Bool {
  unicode.nfc(text).chars.list().has(character)
    and not character.is_space()
    and every release in font.releases { not release.characters.has(character) }
}

pub fn of(request: Request, font: Font) -> Progress {
  claim every c: Char {
    result.missing.has(c) == lacks(font, request.details.text, c)
  }

  claim (result.status is :fulfilled) == every c: Char { not lacks(font, request.details.text, c) }

  missing = missing_from(font, request.details.text)
  Progress {
    status: if missing.is_empty() { :fulfilled } else { :open },
    missing,
    deliveries: deliveries(request, font),
  }
}

pub fn missing_from(font: Font, text: Str) -> List<Char> {
  claim every c: Char { result.has(c) == lacks(font, text, c) }

  characters.needed_for(text).filter(character => not font.has(character))
}

fn deliveries(request: Request, font: Font) -> List<Delivery> {
  needed = characters.needed_for(request.details.text)
  font.releases[request.earlier_releases..].reversed()
    .map(release => Delivery {
      version: release.version,
      published_at: release.published_at,
      notes: release.notes,
      characters: needed.filter(character => release.characters.has(character)),
    })
    .filter(delivery => not delivery.characters.is_empty())
}
