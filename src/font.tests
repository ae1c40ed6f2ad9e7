// Returns a font whose releases, 1.0, 1.1 and so on, added the characters in each of `lists`.
pub fn font_with_releases(lists: [Str]) -> Font {
  releases = List.filled_by(lists.size, i => Release {
    version: "1.{i}",
    published_at: Moment.epoch(),
    characters: Set.of(lists[i].chars.list()),
  })

  Font { details: FontDetails { name: "Tern" }, releases }
}

fn version_after(latest: Version) -> Text {
  var tern = font_with_releases(["a"])
  tern.releases[0].version = latest
  tern.suggested_version()
}

expect font_with_releases([]).suggested_version() == "1.0"
expect version_after("1.9") == "1.10"
expect version_after("2.009") == "2.010"
expect version_after(each("Spring", "1.0b")) == ""

test "an old font is kept as it was, apart from a name or a version that couldn't be seen" {
  (saved, shown) = each(("Tern", "Tern"), ("\u{ad}", "Unnamed font"))
  (published_at, characters, struck) = (Moment.epoch() + 1s, Set.of(['a']), Set.of(['b']))
  old_font = FontV1 {
    details: FontDetailsV1 { name: saved, description: "A sans." },
    releases: ["\u{ad}", "1.1", "\u{3164}"].map(version => ReleaseV1 {
      version,
      notes: "New.",
      published_at,
      characters,
      struck,
    }),
  }

  expect Font.upgrade(old_font) == Font {
    details: FontDetails { name: shown, description: "A sans." },
    releases: ["#1", "1.1", "#3"].map(version => Release {
      version,
      notes: "New.",
      published_at,
      characters,
      struck,
    }),
  }
}
