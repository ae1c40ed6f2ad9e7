// Where a designer types a list of characters, and sees how it will be read.
import ../../share/characters
import ../../share/typed_list
import ./tiles { Tiles, counted }

// Characters that are in `known` are left out of the preview.
pub view ListField(label: Str, edit list: Text, known: [Char] = [], placeholder: Str = "") {
  live listed = characters.in_order(read_so_far(@list).difference(Set.of(known)))

  <div>
    <label>
      {label}
      <textarea
        name="list"
        class="specimen"
        aria-label={label}
        value={edit @list}
        placeholder={placeholder}
        spellcheck="false"
        autocapitalize="off"
        required
      ></textarea>
      <small>
        "Type or paste them, with spaces around any run or code: a-z U+0301 U+0400-045F"
      </small>
    </label>
  </div>
  if not @listed.is_empty() {
    <div class="list-preview">
      <small class="muted">"That’s {counted(@listed.size)}:"</small>
      <Tiles class="compact" characters={@listed} limit={120}/>
    </div>
  }
}

// A code is a mistake until its last digit is typed, so this leaves the server to point one out.
fn read_so_far(list: Str) -> Set<Char> {
  typed_list.read(list) catch _ { Set<Char>() }
}
