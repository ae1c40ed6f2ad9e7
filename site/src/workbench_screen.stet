// Where designers work on one font.
import widgets/tabs
import ../../src/catalog { ShownFont }
import ../../src/declines
import ../../src/desk { Totals }
import ../../src/releases
import ./bundle_list { BundleList }
import ./decline_views { DeclineList, Overruled }
import ./font_forms { FontButtons }
import ./inbox_table { InboxTable }
import ./layout { Shell }
import ./next_release { NextReleasePanel }
import ./next_release_editor { next_release_editor }
import ./plan_gatherer { plan_gatherer }
import ./plan_section { PlanSection }
import ./specimen { CharacterMap, ReleaseHistory }
import ./wanted_table { WantedTable }

table Section | title: Str {
  wanted      | "Most wanted"
  plan        | "Plan"
  requests    | "Requests"
  declined    | "Declined"
  characters  | "Characters"
  releases    | "Releases"
}

view WorkbenchScreen(
  id: Text,
  edit tab: Section = :wanted,
  edit ahead: Bool = false,
  edit filter: Text = "",
  edit budget: Text = "20",
  edit both_cases: Bool = true,
) at "/desk/{id}" in Shell {
  live next = await Server.releases.next(id)
  live font = await Server.catalog.one(id)
  live totals = await Server.desk.totals(id)
  live declines = await Server.declines.list(id)
  live ranking = await Server.desk.wanted(id, @ahead)
  live editor = next_release_editor(@font, @next)
  live gatherer = plan_gatherer(@editor)

  <title>{@font.details.name}</title>
  <header>
    <hgroup><h1>{@font.details.name}</h1><p>{@font.details.description}</p></hgroup>
    <FontButtons font={@font} next={@next}/>
  </header>
  <div class.with-aside={not @font.releases.is_empty()}>
    if not @font.releases.is_empty() {
      <div class="stack">
        <Figures font={@font} totals={@totals}/>
        <SectionTabs selected={edit @tab}/>
        <tabs.Panel id="sections" class="stack">
          match @tab {
            :wanted => <WantedTable
              font_id={id}
              editor={@editor}
              ranking={@ranking}
              looks_ahead={edit @ahead}
            />
            :plan => <PlanSection
              font_id={id}
              gatherer={@gatherer}
              budget={edit @budget}
              both_cases={edit @both_cases}
            />
            :requests => <InboxTable font_id={id} filter={edit @filter}/>
            :declined => <DeclineList font_id={id} declines={@declines}/>
            :characters => <CharacterMap font={@font}/>
            :releases => <ReleaseHistory font={@font}/>
          }
        </tabs.Panel>
      </div>
    }
    <div class="stack">
      <NextReleasePanel font={@font} next={@next} totals={@totals} editor={@editor}>
        <Overruled characters={@next.characters} declines={@declines}/>
      </NextReleasePanel>
      if not @ranking.bundles.is_empty() {
        <BundleList editor={@editor} bundles={@ranking.bundles}/>
      }
    </div>
  </div>
}

view SectionTabs(edit selected: Section) {
  <tabs.Tabs
    id="sections"
    class="sections"
    aria-label="Sections"
    items={Section.all}
    selected={@selected}
    on.select={@selected = value}
  >
    view label(section) { {section.title} }
  </tabs.Tabs>
}

view Figures(font: ShownFont, totals: Totals) {
  <dl class="stats figures">
    <div><dt>"Requests waiting"</dt><dd>{totals.waiting.with_commas()}</dd></div>
    <div><dt>"Requests fulfilled"</dt><dd>{totals.fulfilled.with_commas()}</dd></div>
    <div>
      <dt>"Characters published"</dt>
      <dd>{font.releases.sum(release => release.characters.size).with_commas()}</dd>
    </div>
  </dl>
}
