// Where designers add a font, describe it, correct its list and delete it.
import calls
import editing { Draft }
import icons { Icon }
import router
import widgets/dialog
import ../../src/catalog { ShownFont }
import ../../src/fonts { FontDetails }
import ../../src/releases { NextRelease }
import ./layout { Field }
import ./list_field { ListField }

pub view NewFontDialog(on.close) {
  var draft = Draft<FontDetails>.blank()

  <dialog.Dialog aria-label="New font" on.close={on.close()}>
    <form
      edits={edit @draft}
      key={1}
      on.submit={
        id = await Server.fonts.add(form)
        router.push("/desk/{id}")
      }
    >
      <h2>"New font"</h2>
      <DetailFields details={edit @draft}/>
      <p class="muted">
        "You’ll list its characters next. Customers see it once you publish them."
      </p>
      <footer>
        <button type="button" on.click={on.close()}>"Cancel"</button>
        <button class="primary">"Add font"</button>
      </footer>
    </form>
  </dialog.Dialog>
}

view DetailFields(edit details: Draft<FontDetails>) {
  <Field label="Name" name="name" value={edit @details.name} required autofocus autocomplete="off"/>
  <div><label>"Description" <textarea value={edit @details.description}></textarea></label></div>
}

view EditFontDialog(font: ShownFont, on.close) {
  var draft = Draft.of(font.details)

  <dialog.Dialog aria-label="Edit font" on.close={on.close()}>
    <form
      edits={edit @draft}
      key={font.id}
      on.submit={
        await Server.fonts.update(font.id, form)
        on.close()
      }
    >
      <h2>"Edit font"</h2>
      <DetailFields details={edit @draft}/>
      <footer>
        <button type="button" on.click={on.close()}>"Cancel"</button>
        <button class="primary">"Save"</button>
      </footer>
    </form>
  </dialog.Dialog>
}

view StrikeDialog(font: ShownFont, on.close) {
  var list = ""

  <dialog.Dialog aria-label="Correct the list" on.close={on.close()}>
    <form
      key={font.id}
      on.submit={
        await Server.releases.strike(font.id, @list)
        on.close()
      }
    >
      <h2>"Correct the list"</h2>
      <p>
        "Strike any character that was published but isn’t really in {font.details.name}. "
        "Customers who need it will see it missing again."
      </p>
      <ListField label="Characters to strike" list={edit @list}/>
      <footer>
        <button type="button" on.click={on.close()}>"Cancel"</button>
        <button class="danger">"Strike"</button>
      </footer>
    </form>
  </dialog.Dialog>
}

pub view FontButtons(font: ShownFont, next: NextRelease) {
  var is_editing = false
  var is_striking = false

  <button class="ghost" on.click={@is_editing = true}>
    <Icon name={icons.pencil}/>"Edit font"
  </button>
  if font.releases.is_empty() {
    <DeleteButton font={font} next={next}/>
  } else {
    <button class="ghost" on.click={@is_striking = true}>
      <Icon name={icons.eraser}/>"Correct the list"
    </button>
  }
  if @is_editing {
    <EditFontDialog font={font} on.close={@is_editing = false}/>
  }
  if @is_striking {
    <StrikeDialog font={font} on.close={@is_striking = false}/>
  }
}

view DeleteButton(font: ShownFont, next: NextRelease) {
  live decision = calls.deciding_on(next.characters)

  <button
    class="ghost"
    on.click={
      question = "Delete {font.details.name}, and its list of characters?"
      if await dialog.confirm(question, accept: "Delete", is_destructive: true) {
        await Server.fonts.delete(font.id, @decision.seen)
        router.push("/desk")
      }
    }
  >
    <Icon name={icons.trash}/>
    "Delete font"
  </button>
}
