// A designer's first screen, which has every font.
import ../../src/fonts
import ./layout { Shell }

view DeskScreen() at "/desk" in Shell {
  live fonts = await Server.fonts.list()

  <title>"Desk"</title>
  <h1>"Desk"</h1>
  for font in @fonts { <h2>{font.details.name}</h2> }
}
