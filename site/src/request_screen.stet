// One request, as its customer and the designers see it.
import calls
import locale
import router
import widgets/dialog
import ../../share/typed_list
import ../../src/account
import ../../src/progress { Delivery, Refusal }
import ../../src/releases
import ../../src/requests { ShownRequest }
import ./decline_views { DeclineDialog }
import ./galley { Galley }
import ./layout { Shell }
import ./request_parts { Meter, StatusBadge, tone_of }
import ./tiles { NamedTile, StaticTiles, Tiles, counted }

view RequestScreen(id: Text) at "/requests/{id}" in Shell {
  live request = await Server.requests.one(id)
  live me = await Server.account.me()

  <title>{@request.details.title}</title>
  <header>
    <hgroup>
      <h1>{@request.details.title}</h1>
      <p>
        if not @request.is_mine { "From {@request.customer}, for " } else { "For " }
        if @me.is_designer {
          <a href="/desk/{@request.font_id}">{@request.font_name}</a>
        } else {
          <a href="/fonts/{@request.font_id}">{@request.font_name}</a>
        }
      </p>
    </hgroup>
    <div class="row">
      if @request.is_mine { <OwnerButtons request={@request}/> }
      if @me.is_designer { <DesignerButtons request={@request}/> }
    </div>
  </header>
  <div class="with-aside">
    <div class="stack roomy">
      <MissingList request={@request}/>
      for i, refusal in @request.progress.refusals key i { <RefusalNote refusal={refusal}/> }
      <Galley class="card" text={@request.details.text} missing={@request.progress.missing}/>
    </div>
    <History request={@request}/>
  </div>
}

view OwnerButtons(request: ShownRequest) {
  live decision = calls.deciding_on(request.details)

  <a class="button" href="/requests/{request.id}/edit">"Edit"</a>
  <button
    on.click={
      question = "Withdraw “{request.details.title}”?"
      detail = "Our designers will no longer see it, or count it toward what they draw next."
      if await dialog.confirm(question, detail, accept: "Withdraw it", is_destructive: true) {
        await Server.requests.withdraw(request.id, @decision.seen)
        router.push("/requests")
      }
    }
  >
    "Withdraw"
  </button>
}

view DesignerButtons(request: ShownRequest) {
  var is_declining = false
  live wanted = request.progress.missing.filter(it => tone_of(request.progress, it) is :missing)

  if not @wanted.is_empty() {
    <button on.click={@is_declining = true}>"Decline…"</button>
    <button
      class="primary"
      on.click={
        await Server.releases.add(request.font_id, typed_list.write(@wanted))
        router.push("/desk/{request.font_id}")
      }
    >
      "Add to the next release"
    </button>
  }
  if @is_declining {
    <DeclineDialog font_id={request.font_id} suggested={@wanted} on.close={@is_declining = false}/>
  }
}

view MissingList(request: ShownRequest) {
  live missing = request.progress.missing

  if @missing.is_empty() {
    <p class="alert success">"{request.font_name} has every character in this text."</p>
  } else {
    <div class="stack">
      <h2>"{counted(@missing.size)} still missing"</h2>
      <StaticTiles class="named missing-list" characters={@missing} limit={48}>
        view tile(character) {
          <NamedTile character={character} tone={tone_of(request.progress, character)}/>
        }
      </StaticTiles>
    </div>
  }
}

view RefusalNote(refusal: Refusal) {
  <div class="reason">
    <h3>"We’ve declined {counted(refusal.characters.size)}"</h3>
    <Tiles class="compact" characters={refusal.characters} tone={:declined} limit={24}/>
    <blockquote class="written">{refusal.reason}</blockquote>
  </div>
}

view History(request: ShownRequest) {
  <aside class="card stack">
    <div class="card-title"><h2>"Progress"</h2><StatusBadge status={request.progress.status}/></div>
    <Meter progress={request.progress}/>
    <ol class="timeline">
      for delivery in request.progress.deliveries { <DeliveryEntry delivery={delivery}/> }
      <li>
        <h3>"Requested"</h3><small class="muted">{locale.moment_date(request.asked_at)}</small>
      </li>
    </ol>
  </aside>
}

view DeliveryEntry(delivery: Delivery) {
  <li>
    <h3>"Version {delivery.version} brought {counted(delivery.characters.size)}"</h3>
    <small class="muted">{locale.moment_date(delivery.published_at)}</small>
    if not delivery.notes.is_blank() { <p class="written">{delivery.notes}</p> }
    <Tiles class="compact" characters={delivery.characters} tone={:released} limit={24}/>
  </li>
}
