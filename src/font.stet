// A font and its published releases. What designers haven't published is kept elsewhere, so no
// function here can give it away.

pub type FontName = Text
  where not it.is_blank() and it.char_count() <= 60, "Enter a name of up to 60 characters."

pub type Description = Text where it.char_count() <= 300, "Keep this to 300 characters."

pub type Version = Text
  where not it.is_blank() and it.char_count() <= 20, "Enter a version of up to 20 characters."

pub type ReleaseNotes = Text where it.char_count() <= 1_000, "Keep the notes to 1,000 characters."

pub data FontDetails { name: FontName, description: Description = "" }

pub data Release {
  version: Version,
  notes: ReleaseNotes = "",
  published_at: Moment,
  characters: Set<Char>,      // those that it added to the font
  struck: Set<Char> = Set(),  // those that it listed by mistake, and no longer has
}

pub fn Release.without(self, mistakes: Set<Char>) -> Release {
  Release {
    ..self,
    characters: @characters.difference(mistakes),
    struck: @characters.intersection(mistakes).union(@struck),
  }
}

// The releases are in the order that they were published.
pub data Font { details: FontDetails, releases: List<Release> = [] }

pub fn Font.is_published(self) -> Bool { not @releases.is_empty() }

pub fn Font.has(self, character: Char) -> Bool {
  @releases.any(release => release.characters.has(character))
}

pub fn Font.character_count(self) -> Int { @releases.sum(release => release.characters.size) }

pub fn Font.latest_version(self) -> Text? { @releases.last()?.version }

// Suggests 1.0 at first, and then raises the last number, as from 2.009 to 2.010.
pub fn Font.suggested_version(self) -> Text {
  latest = @latest_version() else return "1.0"
  (start, some(digits)) = latest.cut_last('.') else return ""
  next = digits.parse_digits(10)?.checked_add(1) else return ""
  "{start}.{next.zero_pad(digits.size)}"
}

// Whether each of `earlier` is still in its place, and has gained no character.
pub fn keeps_history(earlier: [Release], later: [Release]) -> Bool {
  // The store's rule is only as good as this function.
  claim if result {
    later.size >= earlier.size and every i, release in earlier {
      every c in later[i].characters { release.characters.has(c) }
    }
  }

  if later.size < earlier.size { return false }
  for i, release in earlier {
    is_kept = later[i].version == release.version
      and later[i].published_at == release.published_at
      and release.characters.has_all(later[i].characters)
    if not is_kept { return false }
  }

  true
}
