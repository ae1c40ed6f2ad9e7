// The published fonts.
import ../../src/catalog
import ./layout { Shell }
import ./specimen { CharacterMap, ReleaseHistory }
import ./tiles { counted }

view CatalogScreen() at "/fonts" in Shell {
  live fonts = await Server.catalog.list()

  <title>"Fonts"</title>
  <header>
    <hgroup><h1>"Fonts"</h1><p>"See what each one can set today."</p></hgroup>
  </header>
  if @fonts.is_empty() {
    <p class="empty">"The foundry hasn’t published a font yet."</p>
  }
  <ul class="cards">
    for font in @fonts {
      <li class="card">
        <h2><a class="cover" href="/fonts/{font.id}">{font.details.name}</a></h2>
        <p>{font.details.description}</p>
        <footer>"Version {font.version} · {counted(font.character_count)}"</footer>
      </li>
    }
  </ul>
}

view FontScreen(id: Text) at "/fonts/{id}" in Shell {
  live font = await Server.catalog.one(id)

  <title>{@font.details.name}</title>
  <header>
    <hgroup><h1>{@font.details.name}</h1><p>{@font.details.description}</p></hgroup>
    <a class="button primary" href="/requests/new?font={id}">"Try your text"</a>
  </header>
  <div class="with-aside">
    <div class="stack"><h2>"Characters"</h2><CharacterMap font={@font}/></div>
    <aside class="card stack"><h2>"Releases"</h2><ReleaseHistory font={@font}/></aside>
  </div>
}
