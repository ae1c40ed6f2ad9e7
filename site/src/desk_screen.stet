// A designer's first screen, which has every font.
import icons { Icon }
import ../../src/desk { DeskFont }
import ./font_forms { NewFontDialog }
import ./layout { Shell }
import ./tiles { StaticTiles }

view DeskScreen() at "/desk" in Shell {
  live fonts = await Server.desk.fonts()
  var is_adding = false

  <title>"Desk"</title>
  <header>
    <hgroup><h1>"Desk"</h1><p>"What customers are waiting for, font by font."</p></hgroup>
    <button class="primary" on.click={@is_adding = true}>
      <Icon name={icons.plus}/>"New font"
    </button>
  </header>
  if @fonts.is_empty() {
    <p class="empty">"Add a font and publish its characters, and customers can ask for more."</p>
  }
  <ul class="cards">
    for font in @fonts {
      <FontCard font={font}/>
    }
  </ul>
  if @is_adding { <NewFontDialog on.close={@is_adding = false}/> }
}

view FontCard(font: DeskFont) {
  <li class="card">
    <div class="card-title">
      <hgroup>
        <h2><a class="cover" href="/desk/{font.id}">{font.details.name}</a></h2>
        <p>
          if font.version is some(version) { "Version {version}" } else { "Not published yet" }
        </p>
      </hgroup>
      if font.unreleased > 0 {
        <span class="badge warning">"{font.unreleased.with_commas()} unreleased"</span>
      }
    </div>
    if not font.most_wanted.is_empty() {
      <StaticTiles
        characters={font.most_wanted}
        tone={:missing}
        role="group"
        aria-label="Most wanted"
      />
    }
    <footer>
      if font.waiting == 0 {
        "No requests waiting"
      } else {
        "{font.waiting.with_noun("request", "requests")} waiting"
      }
    </footer>
  </li>
}
