// A font and its published releases. What designers haven't published is kept elsewhere, so no
// function here can give it away.
import unicode
import server/store
import ../share/visibility { counts_as_writing }

pub type FontName = Text
  where it.chars.any(counts_as_writing) and it.char_count() <= 60,
    "Enter a name of up to 60 characters."

pub type Description = Text where it.char_count() <= 300, "Keep this to 300 characters."

pub type Version = Text
  where it.chars.any(counts_as_writing) and it.char_count() <= 20,
    "Enter a version of up to 20 characters."

pub type ReleaseNotes = Text where it.char_count() <= 1_000, "Keep the notes to 1,000 characters."

// Two names or versions have the same key if they differ only in case, in the kind or amount of
// space between their words, or in characters that aren't drawn.
pub fn key_of(name: Str) -> Text {
  var drawn = ""
  for character in name.chars {
    if not unicode.is_default_ignorable(character) { drawn.push_char(character) }
  }

  unicode.words(unicode.name_key(drawn)).join(" ")
}

pub data FontDetails { name: FontName, description: Description = "" }

pub data Release {
  version: Version,
  notes: ReleaseNotes = "",
  published_at: Moment,
  characters: Set<Char>,      // those that it added to the font
  struck: Set<Char> = Set(),  // those that it listed by mistake, and no longer has
}

pub fn Release.without(self, mistakes: Set<Char>) -> Release {
  claim only_strikes(self, result)
  claim every c: Char {
    result.characters.has(c) == (@characters.has(c) and not mistakes.has(c))
  }

  Release {
    ..self,
    characters: @characters.difference(mistakes),
    struck: @characters.intersection(mistakes).union(@struck),
  }
}

// The releases are in the order that they were published.
pub data Font { details: FontDetails, releases: List<Release> = [] }

pub fn Font.is_published(self) -> Bool { not @releases.is_empty() }

pub fn Font.has(self, character: Char) -> Bool {
  @releases.any(release => release.characters.has(character))
}

pub fn Font.character_count(self) -> Int { @releases.sum(release => release.characters.size) }

pub fn Font.latest_version(self) -> Text? { @releases.last()?.version }

// Suggests 1.0 at first, and then raises the last number, as from 2.009 to 2.010.
pub fn Font.suggested_version(self) -> Text {
  latest = @latest_version() else return "1.0"
  (start, some(digits)) = latest.cut_last('.') else return ""
  next = digits.parse_digits(10)?.checked_add(1) else return ""
  "{start}.{next.zero_pad(digits.size)}"
}

// Whether each of `earlier` is still in its place, and is as it was apart from what's been struck.
pub fn keeps_history(earlier: [Release], later: [Release]) -> Bool {
  // The store's rule is only as good as this function.
  claim result
    == (later.size >= earlier.size
      and every i, release in earlier { only_strikes(release, later[i]) })
  claim if result {
    later.size >= earlier.size and every i, release in earlier {
      every c in later[i].characters { release.characters.has(c) }
    }
  }

  if later.size < earlier.size { return false }
  for i, release in earlier {
    if not is_kept(release, later[i]) { return false }
  }

  true
}

// This doesn't use `Release.without`, so that it would catch a mistake there.
fn is_kept(earlier: Release, later: Release) -> Bool {
  claim result == only_strikes(earlier, later)

  lost = earlier.characters.difference(later.characters)
  later.version == earlier.version
    and later.notes == earlier.notes
    and later.published_at == earlier.published_at
    and earlier.characters.has_all(later.characters)
    and later.struck.has_all(earlier.struck)
    and later.struck.has_all(lost)
    and later.struck.all(character => earlier.struck.has(character) or lost.has(character))
}

// The release has gained no character, and what it has lost is just what it has added to `struck`.
spec fn only_strikes(earlier: Release, later: Release) -> Bool {
  later.version == earlier.version
    and later.notes == earlier.notes
    and later.published_at == earlier.published_at
    and every c: Char {
      is_lost = earlier.characters.has(c) and not later.characters.has(c)
      (earlier.characters.has(c) or not later.characters.has(c))
        and later.struck.has(c) == (earlier.struck.has(c) or is_lost)
    }
}

// ## Older rows, in which a name or a version could be invisible

pub Font is store.Row {
  version = 2

  fn upgrade(take old: FontV1) -> Font {
    FontDetailsV1 { name, description } = old.details
    var releases = List<Release>()
    for i, ReleaseV1 { version, notes, published_at, characters, struck } in old.releases {
      // No two of a font's releases can share a version, so this one goes by its number.
      legible = Version.of(version) else Version.of("#{i + 1}") else no_version
      releases.push(Release { version: legible, notes, published_at, characters, struck })
    }

    Font { details: FontDetails { name: FontName.of(name) else no_name, description }, releases }
  }
}

data FontDetailsV1 { name: Text, description: Description = "" }

data ReleaseV1 {
  version: Text,
  notes: ReleaseNotes = "",
  published_at: Moment,
  characters: Set<Char>,
  struck: Set<Char> = Set(),
}

data FontV1 { details: FontDetailsV1, releases: List<ReleaseV1> = [] }

pub FontV1 is store.Row

const no_name: FontName = "Unnamed font"
const no_version: Version = "#"
