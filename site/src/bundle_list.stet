// The sets of characters that are worth drawing together.
import icons { Icon }
import ../../share/typed_list
import ../../src/bundles { Bundle }
import ./next_release_editor { next_release_editor }
import ./tiles { Tiles, counted }

pub view BundleList(editor: next_release_editor, bundles: List<Bundle>) {
  <aside class="card stack bundles">
    <hgroup>
      <h2>"Better together"</h2>
      <p>"These sets complete the most requests for each character drawn."</p>
    </hgroup>
    for bundle in bundles key typed_list.write(bundle.characters) {
      <BundleRow editor={editor} bundle={bundle}/>
    }
  </aside>
}

view BundleRow(editor: next_release_editor, bundle: Bundle) {
  live list = typed_list.write(bundle.characters)

  <div class="bundle">
    <div>
      <Tiles class="compact" characters={bundle.characters} tone={:missing} limit={12}/>
      <small class="muted">
        "{counted(bundle.characters.size)} complete {bundle.completes.with_noun("request", "requests")}"
      </small>
    </div>
    <button class="small" aria-label="Add {@list}" on.click={await editor.add(@list)}>
      <Icon name={icons.plus}/>
      "Add"
    </button>
  </div>
}
