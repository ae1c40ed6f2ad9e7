// A customer's first screen, which has their own requests.
import icons { Icon }
import locale
import ../../src/requests { ShownRequest }
import ./layout { Shell }
import ./request_parts { Meter, StatusBadge, arrived, tone_of }
import ./tiles { StaticTiles, Tile }

view RequestsScreen() at "/requests" in Shell {
  live mine = await Server.requests.mine()
  live unfulfilled_first = @mine.sorted_by(request => request.progress.status is :fulfilled)

  <title>"My requests"</title>
  <header>
    <hgroup>
      <h1>"My requests"</h1><p>"Each list gets shorter as we publish its characters."</p>
    </hgroup>
    <a class="button primary" href="/requests/new"><Icon name={icons.plus}/>"New request"</a>
  </header>
  if @mine.is_empty() {
    <div class="empty">
      <StaticTiles characters={['ŋ', 'ő', 'ẹ', 'ж', '₹']} tone={:missing} aria-hidden="true"/>
      <p>
        "Is a font missing your letters? Paste the text that you need to set, and we’ll find them."
      </p>
    </div>
  }
  <ul class="cards">
    for request in @unfulfilled_first { <RequestCard request={request}/> }
  </ul>
}

view RequestCard(request: ShownRequest) {
  live progress = request.progress

  <li class="card">
    <div class="card-title">
      <hgroup>
        <h2><a class="cover" href="/requests/{request.id}">{request.details.title}</a></h2>
        <p>"{request.font_name} · {locale.moment_date(request.asked_at)}"</p>
      </hgroup>
      <StatusBadge status={@progress.status}/>
    </div>
    if @progress.status is :fulfilled {
      <StaticTiles characters={arrived(@progress)} tone={:released} limit={13}/>
    } else {
      <StaticTiles characters={@progress.missing} limit={13}>
        view tile(character) {
          <Tile character={character} tone={tone_of(@progress, character)}/>
        }
      </StaticTiles>
    }
    <footer><Meter progress={@progress}/></footer>
  </li>
}
