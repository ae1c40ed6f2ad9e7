// The published fonts, as everyone who's signed in sees them.
import server/backend { User }
import ../share/characters
import ./access
import ./font { FontDetails, Release }
import ./roles { Role }
import ./state { State }

pub data CatalogEntry { key id: Text, details: FontDetails, version: Text, character_count: Int }

pub data ShownRelease {
  key version: Text,
  notes: Text,
  published_at: Moment,
  characters: List<Char>,
  struck: List<Char>,
}

// The newest release comes first.
pub data ShownFont { id: Text, details: FontDetails, releases: List<ShownRelease> }

export query list(_user: User, db: State) -> List<CatalogEntry> {
  access.published_fonts(db).map(((id, font)) => CatalogEntry {
    id,
    details: font.details,
    version: font.latest_version() else panic("a published font has a release"),
    character_count: font.character_count(),
  })
}

export query one(user: User, db: State, id: Text) -> ShownFont {
  // The preview goes by these lists, so they have to have just what's published.
  claim if succeeds {
    db.fonts.row(id) is some(saved) and every c: Char {
      (any release in result.releases { release.characters.has(c) })
        == (any release in saved.releases { release.characters.has(c) })
    }
  }

  claim succeeds
    == (db.fonts.row(id) is some(saved)
      and (saved.releases.size > 0 or user.role >= Role.designer.rank()))

  font = access.font_to_see(db, user, id)
  ShownFont { id, details: font.details, releases: font.releases.reversed().map(shown) }
}

fn shown(release: Release) -> ShownRelease {
  claim every c: Char { result.characters.has(c) == release.characters.has(c) }

  ShownRelease {
    version: release.version,
    notes: release.notes,
    published_at: release.published_at,
    characters: characters.in_order(release.characters),
    struck: characters.in_order(release.struck),
  }
}
