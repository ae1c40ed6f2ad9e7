// The forms for a font's name and description.
import editing { Draft }
import router
import widgets/dialog
import ../../src/fonts { FontDetails }
import ./layout { Field }

pub view NewFontDialog(on.close) {
  var draft = Draft<FontDetails>.blank()

  <dialog.Dialog aria-label="New font" on.close={on.close()}>
    <form
      edits={edit @draft}
      key={1}
      on.submit={
        id = await Server.fonts.add(form)
        router.push("/desk/{id}")
      }
    >
      <h2>"New font"</h2>
      <DetailFields details={edit @draft}/>
      <p class="muted">
        "You’ll list its characters next. Customers see it once you publish them."
      </p>
      <footer>
        <button type="button" on.click={on.close()}>"Cancel"</button>
        <button class="primary">"Add font"</button>
      </footer>
    </form>
  </dialog.Dialog>
}

view DetailFields(edit details: Draft<FontDetails>) {
  <Field label="Name" name="name" value={edit @details.name} required autofocus autocomplete="off"/>
  <div><label>"Description" <textarea value={edit @details.description}></textarea></label></div>
}
