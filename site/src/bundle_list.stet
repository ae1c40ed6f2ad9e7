// The sets of characters that are worth drawing together.
import icons { Icon }
import ../../share/typed_list
import ../../src/bundles { Bundle }
import ./seen_release { watching_release }
import ./tiles { Tiles, counted }

pub view BundleList(release: watching_release, bundles: List<Bundle>) {
  <aside class="card stack bundles">
    <hgroup>
      <h2>"Better together"</h2>
      <p>"These sets complete the most requests for each character drawn."</p>
    </hgroup>
    for bundle in bundles key typed_list.write(bundle.characters) {
      <BundleRow release={release} bundle={bundle}/>
    }
  </aside>
}

view BundleRow(release: watching_release, bundle: Bundle) {
  live list = typed_list.write(bundle.characters)

  <div class="bundle">
    <div>
      <Tiles class="compact" characters={bundle.characters} tone={:missing} limit={12}/>
      <small class="muted">
        "{counted(bundle.characters.size)} complete {bundle.completes.with_noun("request", "requests")}"
      </small>
    </div>
    <button class="small" aria-label="Add {@list}" on.click={await release.add(@list)}>
      <Icon name={icons.plus}/>
      "Add"
    </button>
  </div>
}
