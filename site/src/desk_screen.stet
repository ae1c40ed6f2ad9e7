// A designer's first screen, which has every font.
import icons { Icon }
import ../../src/fonts
import ./font_forms { NewFontDialog }
import ./layout { Shell }

view DeskScreen() at "/desk" in Shell {
  live fonts = await Server.fonts.list()
  var is_adding = false

  <title>"Desk"</title>
  <header>
    <hgroup><h1>"Desk"</h1><p>"What customers are waiting for, font by font."</p></hgroup>
    <button class="primary" on.click={@is_adding = true}>
      <Icon name={icons.plus}/>"New font"
    </button>
  </header>
  if @fonts.is_empty() {
    <p class="empty">"Add a font and publish its characters, and customers can ask for more."</p>
  }
  <ul class="cards">
    for font in @fonts {
      <li class="card"><h2><a class="cover" href="/desk/{font.id}">{font.details.name}</a></h2></li>
    }
  </ul>
  if @is_adding { <NewFontDialog on.close={@is_adding = false}/> }
}
