// A font's missing characters, with those that would do the most good first.
import icons { Icon }
import extra/data_table
import ../../share/characters { code_of }
import ../../src/desk { Ranking, Wanted }
import ./decline_views { DeclineDialog }
import ./naming
import ./next_release_editor { next_release_editor }
import ./tiles { NamedTile }

pub view WantedTable(
  font_id: Text,
  editor: next_release_editor,
  ranking: Ranking,
  edit looks_ahead: Bool,
) {
  var declining: Char? = none
  live columns = [
    data_table.column("character", "Character", sortable: false),
    data_table.column("completes", "Completes", cell_class: "figure"),
    data_table.column("helps", "Helps", cell_class: "figure"),
    data_table.column("customers", "Customers", cell_class: "figure"),
    data_table.actions_column("Actions", width: 170),
  ]
  live table = data_table.table(ranking.rows, row => code_of(row.character), @columns)

  <div class="row">
    <p class="muted explanation">
      "A character helps each request that lacks it, and completes those that lack nothing else."
    </p>
    <label class="end">
      <input type="checkbox" role="switch" checked={edit @looks_ahead}/>
      "Look past the next release"
    </label>
  </div>
  <data_table.Table
    table={@table}
    label="Missing characters"
    empty="No character is waiting to be drawn."
    class="wanted"
  >
    view cell(row, field) {
      <WantedCell
        font_id={font_id}
        editor={editor}
        row={row}
        field={field}
        on.decline={@declining = row.character}
      />
    }
  </data_table.Table>
  if @table.page_count > 1 { <data_table.Footer table={@table}/> }
  if ranking.total > ranking.rows.size {
    <p class="muted">
      "These are the first {ranking.rows.size.with_commas()} of {ranking.total.with_commas()}."
    </p>
  }
  if @declining is some(character) {
    <DeclineDialog font_id={font_id} suggested={[character]} on.close={@declining = none}/>
  }
}

view WantedCell(font_id: Text, editor: next_release_editor, row: Wanted, field: Text, on.decline) {
  match field {
    "character" => <div class="placed">
      <span class="muted number">"{row.place}"</span>
      <NamedTile
        character={row.character}
        tone={if row.is_in_next_release { :unreleased } else { :missing }}
      />
    </div>
    "completes" => <span class={if row.completes > 0 { "completes" } else { "muted" }}>
      "{row.completes}"
    </span>
    "helps" => <a
      href="/desk/{font_id}?tab=requests&filter=lacks:{code_of(row.character)}"
      aria-label="Requests that lack {naming.face(row.character)}"
    >
      "{row.helps}"
    </a>
    "customers" => "{row.customers}"
    else => <WantedButtons editor={editor} row={row} on.decline={on.decline()}/>
  }
}

view WantedButtons(editor: next_release_editor, row: Wanted, on.decline) {
  if row.is_in_next_release {
    <span class="badge warning">"In next release"</span>
  } else {
    <button
      class="ghost small"
      aria-label="Decline {naming.face(row.character)}"
      on.click={on.decline()}
    >
      "Decline"
    </button>
    <button
      class="small"
      aria-label="Add {naming.face(row.character)}"
      on.click={await editor.add(code_of(row.character))}
    >
      <Icon name={icons.plus}/>
      "Add"
    </button>
  }
}
