// The characters that are gathered for a font's next release, and the form that publishes them.
import icons { Icon }
import widgets/dialog
import widgets/toasts
import ../../src/catalog { ShownFont }
import ../../src/desk { Totals }
import ../../src/releases { NextRelease }
import ./copy_button { CopyButton }
import ./layout { Field }
import ./list_field { ListField }
import ./naming
import ./next_release_editor { Changes, next_release_editor }
import ./specimen
import ./tiles { StaticTiles, Tile, Tiles, Tone, counted, tip_for }

// `children` is for anything that a designer should read before they publish.
pub view NextReleasePanel(
  font: ShownFont,
  next: NextRelease,
  totals: Totals,
  editor: next_release_editor,
  children: view(),
) {
  var is_publishing = false

  <aside class="card stack next-release">
    <hgroup>
      <h2>
        if font.releases.is_empty() { "First release" } else { "Next release" }
      </h2>
      <p class="private">
        <Icon name={icons.eye_off}/>"Customers can’t see this until it’s published."
      </p>
    </hgroup>
    if not next.characters.is_empty() {
      <Gathered editor={editor} characters={next.characters}/>
      if not font.releases.is_empty() {
        completed = totals.completed_by_next_release.with_noun("request", "requests")
        <p>"It would complete " <strong>{completed}</strong> "."</p>
      }
      children()
      <CopyButton label="Copy the list" characters={next.characters}/>
      <button class="primary" on.click={@is_publishing = true}>
        "Publish {counted(next.characters.size)}"
      </button>
    }
    <AddForm font={font} next={next} editor={editor}/>
  </aside>
  if @is_publishing {
    <PublishDialog font={font} next={next} editor={editor} on.close={@is_publishing = false}/>
  }
}

view Gathered(editor: next_release_editor, characters: [Char]) {
  <StaticTiles class="gathered" characters={characters} limit={120}>
    view tile(character) {
      <button
        class="plain removable"
        aria-label="Take out {naming.face(character)}"
        data-tip={tip_for(character)}
        on.click={await editor.take_out([character])}
      >
        <Tile character={character} tone={:unreleased}/>
      </button>
    }
  </StaticTiles>
  <small class="muted">
    "Click one to take it out, or "
    <button class="link" on.click={take_all_out(editor, characters)}>"take them all out"</button>
    "."
  </small>
}

action take_all_out(editor: next_release_editor, listed: List<Char>) {
  skip if running

  question = "Take {counted(listed.size)} out of the next release?"
  if await dialog.confirm(question, accept: "Take out", is_destructive: true) {
    await editor.take_out(listed)
  }
}

view AddForm(font: ShownFont, next: NextRelease, editor: next_release_editor) {
  var list = ""
  live known = specimen.released_characters(font) + next.characters

  <form
    on.submit={
      await editor.add(@list)
      @list = ""
    }
  >
    <ListField
      label="Characters to add"
      list={edit @list}
      known={@known}
      placeholder={if @known.is_empty() { "A-Z a-z 0-9 .,:;!?" } else { "" }}
    />
    <button>"Add to the release"</button>
  </form>
}

view PublishDialog(font: ShownFont, next: NextRelease, editor: next_release_editor, on.close) {
  var stopped_by: Changes? = none

  <dialog.Dialog aria-label="Publish a release" on.close={on.close()}>
    <form
      on.submit={
        @stopped_by = none
        // allow(unchecked-edit): The version is only a suggestion, and replaces nothing.
        @stopped_by = await editor.publish(form)
        if @stopped_by is not none { return }
        toasts.show("Published. We’ll email everyone whose request it fulfills.", kind: :success)
        on.close()
      }
    >
      <h2>"Publish a release of {font.details.name}"</h2>
      <Tiles class="compact" characters={next.characters} tone={:unreleased} limit={120}/>
      <Field label="Version" name="version" value={next.suggested_version} required autofocus/>
      <div><label>"Notes for customers" <textarea name="notes"></textarea></label></div>
      if @stopped_by is some(changes) { <ChangeWarning editor={editor} changes={changes}/> }
      <footer>
        <button type="button" on.click={on.close()}>"Cancel"</button>
        <button class="primary">"Publish"</button>
      </footer>
    </form>
  </dialog.Dialog>
}

// This takes the focus, since under a long list it may be out of sight.
view ChangeWarning(editor: next_release_editor, changes: Changes) {
  // If the dialog was closed before this could be drawn, the next press is stopped instead.
  task note_as_told {
    restart on changes

    editor.note_as_told(changes)
  }

  <div class="alert warning changes" role="alert" tabindex="-1" autofocus>
    <p>"The next release has changed since you saw it. Look it over, and publish again."</p>
    <dl>
      <ChangeList heading="Added" characters={changes.added} tone={:unreleased}/>
      <ChangeList heading="Taken out" characters={changes.taken_out} tone={:plain}/>
      <ChangeList heading="Already published" characters={changes.published} tone={:released}/>
    </dl>
  </div>
}

view ChangeList(heading: Str, characters: [Char], tone: Tone) {
  if not characters.is_empty() {
    <dt>{heading}</dt>
    <dd>
      <Tiles
        class="compact"
        role="group"
        aria-label={heading}
        characters={characters}
        tone={tone}
        limit={20}
      />
    </dd>
  }
}
