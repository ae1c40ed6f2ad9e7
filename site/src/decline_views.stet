// Where designers decline characters, and look over what they've declined.
import calls
import locale
import widgets/dialog
import ../../share/typed_list
import ../../src/declines { ListedDecline }
import ./list_field { ListField }
import ./tiles { Tiles }

// The form starts with `suggested`, and the designer can add to those, as for a whole script.
pub view DeclineDialog(font_id: Text, suggested: List<Char>, on.close) {
  // `suggested` may change while the designer is typing, and the form mustn't start over then.
  var first_list = typed_list.write(suggested)
  var list = typed_list.write(suggested)

  <dialog.Dialog aria-label="Decline characters" on.close={on.close()}>
    <form
      key={@first_list}
      on.submit={
        await Server.declines.add(font_id, @list, form)
        on.close()
      }
    >
      <h2>"Decline characters"</h2>
      <ListField label="Characters to decline" list={edit @list}/>
      <div>
        <label>
          "Reason"
          <textarea name="reason" aria-label="Reason" required autofocus></textarea>
          <small>
            "Every customer who needs one of these will be mailed this reason, so don’t quote anyone’s text."
          </small>
        </label>
      </div>
      <footer>
        <button type="button" on.click={on.close()}>"Cancel"</button>
        <button class="danger">"Decline"</button>
      </footer>
    </form>
  </dialog.Dialog>
}

pub view DeclineList(font_id: Text, declines: List<ListedDecline>) {
  if declines.is_empty() { <p class="empty">"No character has been declined."</p> }
  for listed in declines key typed_list.write(listed.decision.characters[..1]) {
    <DeclineEntry font_id={font_id} listed={listed}/>
  }
}

view DeclineEntry(font_id: Text, listed: ListedDecline) {
  live decision = calls.deciding_on(listed.decision)

  <div class="reason">
    <Tiles characters={listed.decision.characters} tone={:declined} limit={48}/>
    <blockquote class="written">{listed.decision.reason}</blockquote>
    <div class="row">
      <small class="muted">
        "{listed.designer}, {locale.moment_date(listed.declined_at)}"
        " · holds back {listed.requests.with_noun("request", "requests")}"
      </small>
      <button
        class="link end"
        aria-label="Reconsider “{listed.decision.reason}”"
        on.click={await Server.declines.reconsider(font_id, @decision.seen)}
      >
        "Reconsider"
      </button>
    </div>
  </div>
}

// Warns a designer who is about to publish something that was declined.
pub view Overruled(characters: [Char], declines: List<ListedDecline>) {
  live declined = Set.of(declines.flat_map(listed => listed.decision.characters))
  live overruled = characters.filter(character => @declined.has(character))

  if not @overruled.is_empty() {
    <div class="reason overruled">
      <small>"These were declined, and publishing will lift that."</small>
      <Tiles class="compact" characters={@overruled} tone={:declined} limit={24}/>
    </div>
  }
}
