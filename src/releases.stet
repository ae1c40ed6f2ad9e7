// Designers gather characters for a font's next release, and then publish it. Each `list` here is
// as they'd type it, which share/typed_list.stet describes.
import calls { Seen }
import server/backend { Staff, Tx }
import ../share/characters
import ../share/typed_list
import ./access
import ./decline
import ./font { Font, Release, ReleaseNotes, Version, key_of }
import ./progress
import ./release_notices
import ./state { State }

pub data NextRelease { characters: List<Char>, suggested_version: Text }

export query next(designer: Staff, db: State, font_id: Text) -> NextRelease {
  claim if succeeds and not result.characters.is_empty() {
    is_up_to_date(result.characters, db, font_id)
  }

  NextRelease {
    characters: characters.in_order(access.unreleased(db, designer, font_id)),
    suggested_version: access.font_to_work_on(db, designer, font_id).suggested_version(),
  }
}

// This skips what's already published, so a designer can paste the font's whole list again.
export mutation add(designer: Staff, edit db: State, font_id: Text, list: Text) {
  font = access.font_to_work_on(db, designer, font_id)
  additions = read_list(list).filter(character => not font.has(character))
  if additions.is_empty() {
    fail calls.invalid("{font.details.name} already has all of that.", field: "list")
  }

  extend_next(designer, edit db, font_id, font, additions)
}

// Adds characters that aren't published to the next release, if the font has room for them.
pub fn extend_next(
  designer: Staff,
  edit db: State,
  font_id: Str,
  font: Font,
  additions: Set<Char>,
) {
  gathered = access.unreleased(db, designer, font_id).union(additions)
  if font.character_count() + gathered.size > typed_list.max_characters {
    fail calls.invalid(typed_list.too_many().message, field: "list")
  }

  db.set_unreleased(font_id, gathered)
}

// Someone who is too late to stop a character from being published has to be told so.
export mutation take_out(designer: Staff, edit db: State, font_id: Text, list: Text) {
  font = access.font_to_work_on(db, designer, font_id)
  (unwanted, gathered) = (read_list(list), access.unreleased(db, designer, font_id))
  if not gathered.has_any(unwanted) and unwanted.any(character => font.has(character)) {
    fail calls.invalid("That has already been published.", field: "list")
  }

  db.set_unreleased(font_id, gathered.difference(unwanted))
}

// `seen` is the list as the designer knows it, which leaves out any change by a colleague that they
// haven't been warned of, even one that's on their screen. So no such change can go out unread.
export mutation publish(
  designer: Staff,
  edit db: State,
  edit tx: Tx,
  font_id: Text,
  seen: Seen<List<Char>>,
  version: Version,
  notes: ReleaseNotes,
) {
  // The font gets one more release, which has just the characters that the designer saw.
  claim if succeeds {
    (old db).fonts.row(font_id) is some(earlier)
      and db.fonts.row(font_id) is some(later)
      and later.releases.size == earlier.releases.size + 1
      and later.releases.last() is some(added)
      and added.version == version
      and added.notes == notes
      and every c: Char { added.characters.has(c) == seen.value.has(c) }
  }

  claim if succeeds { db.fonts.differs_only_at((old db).fonts, font_id) }

  // It lifts the declines of those characters, and no others.
  claim if succeeds {
    every c: Char {
      progress.is_declined(db.declines_for(font_id), c)
        == (progress.is_declined((old db).declines_for(font_id), c) and not seen.value.has(c))
    }
  }

  claim db.declines.differs_only_at((old db).declines, font_id)
  claim if succeeds {
    decline.keeps_reasons((old db).declines_for(font_id), db.declines_for(font_id))
  }

  // A designer who has seen the list as it stands is only refused a version that's taken.
  claim if (old db).fonts.row(font_id) is some(earlier)
      and is_up_to_date(seen.value, old db, font_id) {
    succeeds == every release in earlier.releases { key_of(release.version) != key_of(version) }
  }

  font = access.font_to_work_on(db, designer, font_id)
  additions = access.unreleased(db, designer, font_id)
  if additions.is_empty() {
    fail calls.invalid("There’s nothing to publish. Someone may have just done it.")
  }

  listed = characters.in_order(additions)
  prove if is_up_to_date(seen.value, db, font_id) { seen.value == listed } by {
    same_members_sorted(seen.value, listed, (a, b) => a < b)
  }

  seen.check_unchanged(
    listed,
    message: "The next release has changed since you saw it. Look it over, and publish again.",
  )

  if font.releases.any(release => key_of(release.version) == key_of(version)) {
    fail calls.invalid("That version has already been published.", field: "version")
  }

  // A decline is lifted only now. If it went when its character was added, a customer could tell.
  db.declines.put(font_id, decline.without(db.declines_for(font_id), additions))
  db.unreleased.remove(font_id)

  var extended = copy font
  extended.releases.push(Release { version, notes, published_at: tx.now, characters: additions })
  release_notices.add(edit tx, access.requests_for(db, designer, font_id), font, extended)
  db.fonts.put(font_id, extended)
}

spec fn is_up_to_date(seen: [Char], db: State, font_id: Text) -> Bool {
  seen.size > 0
    and characters.is_in_order(seen)
    and every c: Char { seen.has(c) == db.is_gathered(font_id, c) }
}

// Takes back characters that a release listed by mistake. The release goes on showing them as
// struck.
export mutation strike(designer: Staff, edit db: State, font_id: Text, list: Text) {
  // The font loses what's listed and nothing else, so no other request is reopened.
  claim db.fonts.differs_only_at((old db).fonts, font_id)
  claim if succeeds and read_list(list) returns listed {
    (old db).fonts.row(font_id) is some(earlier)
      and db.fonts.row(font_id) is some(later)
      and every c: Char { later.has(c) == (earlier.has(c) and not listed.has(c)) }
  }

  var font = access.font_to_work_on(db, designer, font_id)
  mistakes = read_list(list)
  if not mistakes.any(character => font.has(character)) {
    fail calls.invalid("{font.details.name} doesn’t list any of that.", field: "list")
  }

  font.releases = font.releases.map(release => release.without(mistakes))
  db.fonts.put(font_id, font)
}

pub fn read_list(list: Str) -> Set<Char> {
  listed = typed_list.read(list) catch mistake {
    fail calls.invalid(mistake.message, field: "list")
  }

  if listed.is_empty() {
    fail calls.invalid("Type at least one character.", field: "list")
  }

  listed
}
