// Copies characters as a list, for a drawing program or for any list field here.
import icons { Icon }
import widgets/dialog
import widgets/toasts
import ../../share/typed_list
import ./tiles { counted }

pub view CopyButton(label: Str, characters: [Char]) {
  // A browser may refuse, as over plain HTTP, and the designer then copies it by hand.
  var refused_list: Text? = none

  <button
    on.click={
      list = typed_list.write(characters)
      if await Clipboard.write(list) {
        toasts.show("Copied {counted(characters.size)}.", kind: :success)
      } else {
        @refused_list = list
      }
    }
  >
    <Icon name={icons.clipboard_copy}/>
    {label}
  </button>
  if @refused_list is some(list) {
    <dialog.Dialog aria-label={label} on.close={@refused_list = none}>
      <div class="stack">
        <h2>{label}</h2>
        <label>
          "This browser wouldn’t copy the list, so select it all and copy it."
          <textarea
            class="specimen tall"
            aria-label="List to copy"
            value={list}
            readonly
            autofocus
          ></textarea>
        </label>
        <footer><button on.click={@refused_list = none}>"Close"</button></footer>
      </div>
    </dialog.Dialog>
  }
}
