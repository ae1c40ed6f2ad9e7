// What a font has, and when it got it.
import locale
import ../../src/catalog { ShownFont, ShownRelease }
import ./naming
import ./tiles { Tiles, counted }

pub fn released_characters(font: ShownFont) -> List<Char> {
  claim every c: Char {
    result.has(c) == any release in font.releases { release.characters.has(c) }
  }

  font.releases.flat_map(release => release.characters).sorted()
}

// Returns each heading and its characters, with the largest group first.
fn grouped(characters: [Char]) -> List<(Text, List<Char>)> {
  var groups = Map<Text, List<Char>>()
  for character in characters {
    groups.get_or_insert(naming.group_of(character), []).push(character)
  }

  groups.map((name, members) => (copy name, copy members)).sorted_by(group => -group.1.size)
}

pub view CharacterMap(font: ShownFont) {
  live groups = grouped(released_characters(font))

  <div class="stack character-map">
    for (name, members) in @groups key name {
      <div>
        <h3>"{name} " <small class="muted">{members.size.with_commas()}</small></h3>
        <Tiles characters={members}/>
      </div>
    }
    <small class="muted">
      "These are drawn in one of your device’s fonts, and not in {font.details.name}."
    </small>
  </div>
}

pub view ReleaseHistory(font: ShownFont) {
  <ol class="timeline">
    for release in font.releases { <ReleaseEntry release={release}/> }
  </ol>
}

view ReleaseEntry(release: ShownRelease) {
  <li>
    <h3>"Version {release.version}"</h3>
    <small class="muted">
      "{locale.moment_date(release.published_at)} · {counted(release.characters.size)}"
    </small>
    if not release.notes.is_blank() { <p class="written">{release.notes}</p> }
    <Tiles class="compact" characters={release.characters} limit={24}/>
    if not release.struck.is_empty() {
      <small class="muted">"Listed by mistake, and since struck:"</small>
      <Tiles class="compact" characters={release.struck} tone={:declined} limit={24}/>
    }
  </li>
}
