// Where designers work on one font.
import widgets/tabs
import ../../src/catalog { ShownFont }
import ../../src/releases
import ./layout { Shell }
import ./next_release { NextReleasePanel }
import ./specimen { CharacterMap, ReleaseHistory }

table Section | title: Str {
  characters  | "Characters"
  releases    | "Releases"
}

view WorkbenchScreen(id: Text, edit tab: Section = :characters) at "/desk/{id}" in Shell {
  live next = await Server.releases.next(id)
  live font = await Server.catalog.one(id)

  <title>{@font.details.name}</title>
  <header>
    <hgroup><h1>{@font.details.name}</h1><p>{@font.details.description}</p></hgroup>
  </header>
  <div class.with-aside={not @font.releases.is_empty()}>
    if not @font.releases.is_empty() {
      <div class="stack">
        <tabs.Tabs
          id="sections"
          aria-label="Sections"
          items={Section.all}
          selected={@tab}
          on.select={@tab = value}
        >
          view label(section) { {section.title} }
        </tabs.Tabs>
        <tabs.Panel id="sections" class="stack">
          <SectionBody section={@tab} font={@font}/>
        </tabs.Panel>
      </div>
    }
    <NextReleasePanel font={@font} next={@next}/>
  </div>
}

view SectionBody(section: Section, font: ShownFont) {
  match section {
    :characters => <CharacterMap font={font}/>
    :releases => <ReleaseHistory font={font}/>
  }
}
