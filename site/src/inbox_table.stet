// The requests for one font, as designers see them.
import calls
import icons { Icon }
import locale
import extra/data_table { FilterOption, Query }
import ../../src/inbox { InboxRow }
import ../../src/progress { Status }
import ./request_parts { StatusBadge, status_label }
import ./tiles { StaticTiles }

// `filter` is kept in the address, so that the ranking can link to the requests for one character.
pub view InboxTable(font_id: Text, edit filter: Text) {
  var chosen = Query {}
  live query = Query { ..@chosen, filter: @filter }
  live latest = Server.inbox.list(font_id, @query)
  live found = calls.keep_previous(@latest)
  live table = data_table.table(
    @found.value?.rows,
    row => row.id,
    columns(),
    @query,
    default_sort: "-asked_at",
    server_total: @found.value?.total else 0,
    is_loading: @found.is_stale,
    own_filters: ["lacks"],
    on.query: {
      @chosen = value
      @filter = value.filter
    },
  )

  <data_table.DataTable table={@table} label="Requests" empty="Nobody has asked for anything yet.">
    view filters() {
      code = @query.filter_value("lacks")
      if not code.is_empty() {
        <button class="small" on.click={@table.show(@query.with_filter_value("lacks", ""))}>
          "Lacks {code}"
          <Icon name={icons.x}/>
        </button>
      }
    }
    view cell(row, field) { <InboxCell row={row} field={field}/> }
  </data_table.DataTable>
}

fn columns() -> List<data_table.Column> {
  statuses =
    Status.all.map(status => FilterOption { value: status.name, label: status_label(status) })
  [
    data_table.column("title", "Request", cell_class: "wrap"),
    data_table.column("missing", "Missing"),
    data_table.column("status", "Status", options: statuses),
    data_table.column("asked_at", "Asked"),
  ]
}

view InboxCell(row: InboxRow, field: Text) {
  match field {
    "title" => <div class="inbox-title">
      <a class="row-link" href="/requests/{row.id}">{row.title}</a>
      <small class="muted">{row.customer}</small>
    </div>
    "missing" => <StaticTiles class="compact" characters={row.missing} tone={:missing} limit={5}/>
    "status" => <StatusBadge status={row.status}/>
    else => "{locale.moment_date(row.asked_at)}"
  }
}
