// How far a font's published releases go toward a request.
import ../share/characters
import ./decline { Decline, Reason }
import ./font { Font, Release }
import ./request { Request }

// A request is `declined` when all that it still lacks has been.
pub type Status = open | partly_declined | declined | fulfilled

// The missing characters of a request that were declined for one reason.
pub data Refusal { characters: List<Char>, reason: Reason }

// The characters of a request that one release brought.
pub data Delivery { key version: Text, published_at: Moment, notes: Text, characters: List<Char> }

// `missing` has the declined characters too. `deliveries` are those since the request was made,
// with the newest first.
pub data Progress {
  status: Status,
  missing: List<Char>,
  refusals: List<Refusal>,
  deliveries: List<Delivery>,
}

// These are the brief's rules, written without the code's helpers.
pub spec fn needs(text: Str, character: Char) -> Bool {
  characters.composed_spec(text).has(character) and not character.is_space()
}

pub spec fn lacks(font: Font, text: Str, character: Char) -> Bool {
  needs(text, character)
    and every release in font.releases { not release.characters.has(character) }
}

pub spec fn is_declined(declines: [Decline], character: Char) -> Bool {
  any decline in declines { decline.characters.has(character) }
}

pub spec fn is_status(status: Status, missing: [Char], declines: [Decline]) -> Bool {
  has_declined = any c in missing { is_declined(declines, c) }
  is_waiting = any c in missing { not is_declined(declines, c) }
  match status {
    :open => is_waiting and not has_declined
    :partly_declined => is_waiting and has_declined
    :declined => has_declined and not is_waiting
    :fulfilled => missing.is_empty()
  }
}

spec fn touches(decline: Decline, missing: [Char]) -> Bool {
  any c in missing { decline.characters.has(c) }
}

// There's a refusal for each decline of something that's missing, and for no other. It has that
// decline's reason, and just the missing characters that it covers.
spec fn are_refusals(refusals: [Refusal], missing: [Char], declines: [Decline]) -> Bool {
  relevant = declines.filter(decline => touches(decline, missing))
  refusals.size == relevant.size and every i, refusal in refusals {
    refusal.reason == relevant[i].reason and every c: Char {
      refusal.characters.has(c) == (missing.has(c) and relevant[i].characters.has(c))
    }
  }
}

spec fn serves(release: Release, text: Str) -> Bool {
  any c: Char { needs(text, c) and release.characters.has(c) }
}

// There's a delivery for each release since the request that brought some of the text, and for no
// other, with the newest first. It has just the characters that the text needs from that release.
spec fn are_deliveries(deliveries: [Delivery], request: Request, font: Font) -> Bool {
  if request.earlier_releases > font.releases.size { return false }
  (text, since) = (request.details.text, font.releases[request.earlier_releases..])
  relevant = since.reversed().filter(release => serves(release, text))
  deliveries.size == relevant.size and every i, delivery in deliveries {
    delivery.version == relevant[i].version
      and delivery.published_at == relevant[i].published_at
      and delivery.notes == relevant[i].notes
      and every c: Char {
        delivery.characters.has(c) == (needs(text, c) and relevant[i].characters.has(c))
      }
  }
}

pub spec fn is_progress(
  progress: Progress,
  request: Request,
  font: Font,
  declines: [Decline],
) -> Bool {
  has_each = every c: Char {
    progress.missing.has(c) == lacks(font, request.details.text, c)
  }

  has_each
    and is_status(progress.status, progress.missing, declines)
    and are_refusals(progress.refusals, progress.missing, declines)
    and are_deliveries(progress.deliveries, request, font)
}

pub fn of(request: Request, font: Font, declines: [Decline]) -> Progress {
  claim is_progress(result, request, font, declines)
  claim characters.is_in_order(result.missing)
  claim (result.status is :fulfilled) == every c: Char { not lacks(font, request.details.text, c) }

  // No lookalike stands in for a twin, and a twin that's published is never called missing.
  claim every c in request.details.text.chars.list() {
    if characters.is_twin_spec(c) and not c.is_space() { result.missing.has(c) == not font.has(c) }
  }

  // A customer is never told that they have a character which isn't published, and never reads a
  // reason that's only about other people's characters.
  claim every delivery in result.deliveries {
    every c in delivery.characters { font.has(c) }
  }

  claim every refusal in result.refusals {
    not refusal.characters.is_empty() and every c in refusal.characters { result.missing.has(c) }
  }

  // Nobody is turned down with no reason.
  claim (result.status is :declined | :partly_declined) == not result.refusals.is_empty()

  missing = missing_from(font, request.details.text)
  Progress {
    status: status_of(missing, declines),
    missing,
    refusals: refusals(missing, declines),
    deliveries: deliveries(request, font),
  }
}

pub fn missing_from(font: Font, text: Str) -> List<Char> {
  claim every c: Char { result.has(c) == lacks(font, text, c) }
  claim characters.is_in_order(result)

  characters.missing_for(text, character => font.has(character))
}

pub fn status_of(missing: [Char], declines: [Decline]) -> Status {
  claim is_status(result, missing, declines)

  if missing.is_empty() { return :fulfilled }
  declined = missing.count(character => decline.covers(declines, character))
  if declined == 0 { :open } else if declined < missing.size { :partly_declined } else { :declined }
}

// A customer gets only the reasons that touch their own text.
fn refusals(missing: [Char], declines: [Decline]) -> List<Refusal> {
  claim are_refusals(result, missing, declines)
  claim result.is_empty() == every c in missing { not is_declined(declines, c) }

  proof filter_same(
    declines,
    it => missing.any(c => it.characters.has(c)),
    it => touches(it, missing),
  )
  declines
    .filter(it => missing.any(c => it.characters.has(c)))
    .map(it => Refusal { characters: missing.filter(c => it.characters.has(c)), reason: it.reason })
}

fn deliveries(request: Request, font: Font) -> List<Delivery> {
  claim are_deliveries(result, request, font)

  needed = characters.needed_for(request.details.text)
  since = font.releases[request.earlier_releases..].reversed()
  proof filter_same(
    since,
    release => needed.any(character => release.characters.has(character)),
    release => serves(release, request.details.text),
  )
  since
    .filter(release => needed.any(character => release.characters.has(character)))
    .map(release => delivery_of(release, needed))
}

fn delivery_of(release: Release, needed: [Char]) -> Delivery {
  claim every c: Char {
    result.characters.has(c) == (needed.has(c) and release.characters.has(c))
  }

  Delivery {
    version: release.version,
    published_at: release.published_at,
    notes: release.notes,
    characters: needed.filter(character => release.characters.has(character)),
  }
}
