// The characters that are gathered for a font's next release, and the form that publishes them.
import calls
import icons { Icon }
import widgets/dialog
import widgets/toasts
import ../../share/characters { code_of }
import ../../share/typed_list
import ../../src/catalog { ShownFont }
import ../../src/desk { Totals }
import ../../src/releases { NextRelease }
import ./copy_button { CopyButton }
import ./layout { Field }
import ./list_field { ListField }
import ./naming
import ./specimen
import ./tiles { StaticTiles, Tile, Tiles, counted, tip_for }

// `children` is for anything that a designer should read before they publish.
pub view NextReleasePanel(font: ShownFont, next: NextRelease, totals: Totals, children: view()) {
  var is_publishing = false

  <aside class="card stack next-release">
    <hgroup>
      <h2>
        if font.releases.is_empty() { "First release" } else { "Next release" }
      </h2>
      <p class="private">
        <Icon name={icons.eye_off}/>"Customers can’t see this until it’s published."
      </p>
    </hgroup>
    if not next.characters.is_empty() {
      <Gathered font_id={font.id} characters={next.characters}/>
      if not font.releases.is_empty() {
        completed = totals.completed_by_next_release.with_noun("request", "requests")
        <p>"It would complete " <strong>{completed}</strong> "."</p>
      }
      children()
      <CopyButton label="Copy the list" characters={next.characters}/>
      <button class="primary" on.click={@is_publishing = true}>
        "Publish {counted(next.characters.size)}"
      </button>
    }
    <AddForm font={font} next={next}/>
  </aside>
  if @is_publishing {
    <PublishDialog font={font} next={next} on.close={@is_publishing = false}/>
  }
}

view Gathered(font_id: Text, characters: [Char]) {
  <StaticTiles class="gathered" characters={characters} limit={120}>
    view tile(character) {
      <button
        class="plain removable"
        aria-label="Take out {naming.face(character)}"
        data-tip={tip_for(character)}
        on.click={await Server.releases.take_out(font_id, code_of(character))}
      >
        <Tile character={character} tone={:unreleased}/>
      </button>
    }
  </StaticTiles>
  <small class="muted">
    "Click one to take it out, or "
    <button class="link" on.click={take_all_out(font_id, characters)}>"take them all out"</button>
    "."
  </small>
}

action take_all_out(font_id: Text, listed: List<Char>) {
  skip if running

  question = "Take {counted(listed.size)} out of the next release?"
  if await dialog.confirm(question, accept: "Take out", is_destructive: true) {
    await Server.releases.take_out(font_id, typed_list.write(listed))
  }
}

view AddForm(font: ShownFont, next: NextRelease) {
  var list = ""
  live known = specimen.released_characters(font) + next.characters

  <form
    on.submit={
      await Server.releases.add(font.id, @list)
      @list = ""
    }
  >
    <ListField
      label="Characters to add"
      list={edit @list}
      known={@known}
      placeholder={if @known.is_empty() { "A-Z a-z 0-9 .,:;!?" } else { "" }}
    />
    <button>"Add to the release"</button>
  </form>
}

view PublishDialog(font: ShownFont, next: NextRelease, on.close) {
  live decision = calls.deciding_on(next.characters)

  <dialog.Dialog aria-label="Publish a release" on.close={on.close()}>
    <form
      on.submit={
        await Server.releases.publish(font.id, @decision.seen, form)
        toasts.show("Published. We’ll email everyone whose request it fulfills.", kind: :success)
        on.close()
      }
    >
      <h2>"Publish a release of {font.details.name}"</h2>
      <Tiles class="compact" characters={next.characters} tone={:unreleased} limit={120}/>
      <Field label="Version" name="version" value={next.suggested_version} required autofocus/>
      <div><label>"Notes for customers" <textarea name="notes"></textarea></label></div>
      <footer>
        <button type="button" on.click={on.close()}>"Cancel"</button>
        <button class="primary">"Publish"</button>
      </footer>
    </form>
  </dialog.Dialog>
}
