// Characters, drawn like pieces of type.
import widgets/list_keys
import ../../share/characters { code_of }
import ../../share/visibility { needs_label }
import ./naming

pub type Tone = plain | missing | declined | unreleased | released

pub view Tile(character: Char, tone: Tone = :plain, ...span) {
  <span
    class="tile tile-{tone.name}"
    class.labeled={needs_label(character)}
    data-tip={tip_for(character)}
    ...
  >
    {naming.face(character)}
  </span>
}

pub fn tip_for(character: Char) -> Text { "{code_of(character)} · {naming.describe(character)}" }

// Tab stops at one of these and the arrows reach the rest, so the keyboard can read each tooltip.
pub view Tiles(characters: [Char], tone: Tone = :plain, limit: Size = 300, ...div) {
  var more: Size = 0
  var moved_to: Size? = none
  live shown = min(characters.size, limit + @more)
  live tab_stop = min(@moved_to else 0, @shown - 1)

  <div class="tiles" dir="ltr" ...>
    for i, character in characters[..@shown] key Int(character) {
      <Tile
        character={character}
        tone={tone}
        tabindex={if i == @tab_stop { 0 } else { -1 }}
        autofocus={@moved_to == i}
        on.blur={if @moved_to == i { @moved_to = none }}
        on.keydown={
          move = list_keys.move_for(event.key, :row) else return
          event.prevent_default()
          @moved_to = list_keys.item_after(move, i, @shown, :stop, _ => true)
        }
      />
    }
    <MoreButton hidden={characters.size - @shown} more={edit @more}/>
  </div>
}

// These take no focus. They're for tiles that are named or are buttons, and for a summary that
// links to their names.
pub view StaticTiles(
  characters: [Char],
  tone: Tone = :plain,
  limit: Size = 300,
  tile: view(Char) = view(character) { <Tile character={character} tone={tone}/> },
  ...div,
) {
  var more: Size = 0
  live shown = min(characters.size, limit + @more)

  <div class="tiles" dir="ltr" ...>
    for character in characters[..@shown] key Int(character) { tile(character) }
    <MoreButton hidden={characters.size - @shown} more={edit @more}/>
  </div>
}

// A Chinese font has tens of thousands, so those past a limit wait until they're asked for.
view MoreButton(hidden: Int, edit more: Size) {
  if hidden > 0 {
    <button type="button" class="link" on.click={@more += 1_000}>
      "{hidden.with_commas()} more"
    </button>
  }
}

// A tile with its code and what it is, and then `children`.
pub view NamedTile(character: Char, tone: Tone, children: view()) {
  <div class="named-tile">
    <Tile character={character} tone={tone}/>
    <div>
      <code>{code_of(character)}</code>
      <small>{naming.describe(character)}</small>
      children()
    </div>
  </div>
}

pub fn counted(count: Int) -> Text { count.with_noun("character", "characters") }
