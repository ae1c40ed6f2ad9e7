// Characters, drawn like pieces of type.
import ../../share/characters { code_of }
import ./naming

pub type Tone = plain | missing | declined | unreleased | released

pub view Tile(character: Char, tone: Tone = :plain, ...span) {
  <span
    class="tile tile-{tone.name}"
    class.labeled={naming.is_invisible(character)}
    data-tip="{code_of(character)} · {naming.describe(character)}"
    ...
  >
    {naming.face(character)}
  </span>
}

// A Chinese font has tens of thousands, so those past `limit` wait until they're asked for.
pub view Tiles(
  characters: [Char],
  tone: Tone = :plain,
  limit: Size = 300,
  tile: view(Char) = view(character) { <Tile character={character} tone={tone}/> },
  ...div,
) {
  var more: Size = 0
  live shown = min(characters.size, limit + @more)

  <div class="tiles" dir="ltr" ...>
    for character in characters[..@shown] key Int(character) { tile(character) }
    if @shown < characters.size {
      <button type="button" class="link" on.click={@more += 1_000}>
        "{(characters.size - @shown).with_commas()} more"
      </button>
    }
  </div>
}

// A tile with its code and what it is, and then `children`.
pub view NamedTile(character: Char, tone: Tone, children: view()) {
  <div class="named-tile">
    <Tile character={character} tone={tone}/>
    <div>
      <code>{code_of(character)}</code>
      <small>{naming.describe(character)}</small>
      children()
    </div>
  </div>
}

pub fn counted(count: Int) -> Text { count.with_noun("character", "characters") }
