// The requests for one font, a page at a time, for designers to look through.
import fields
import text_search
import extra/data_table { Query, ServerPage }
import server/backend { Staff }
import ../share/characters { code_of }
import ./access { OwnedRequest }
import ./account
import ./decline { Decline }
import ./font { Font }
import ./progress { Status }
import ./state { State }

pub data InboxRow {
  id: Text,
  title: Text,
  customer: Text,
  missing: List<Char>,
  status: Status,
  asked_at: Moment,
}

pub InboxRow is fields.Fields

// The query's filters are `status`, and `lacks`, which is a character's code.
export query list(designer: Staff, db: State, font_id: Text, query: Query) -> ServerPage<InboxRow> {
  (font, declines) = (access.font_to_work_on(db, designer, font_id), db.declines_for(font_id))
  rows = access.requests_for(db, designer, font_id).map(owned => row_for(db, font, declines, owned))
  query.page_of(in_order(rows.filter(row => matches(row, query)), query))
}

fn row_for(db: State, font: Font, declines: [Decline], owned: OwnedRequest) -> InboxRow {
  missing = progress.missing_from(font, owned.request.details.text)
  InboxRow {
    id: owned.id,
    title: owned.request.details.title,
    customer: account.name_of(db, owned.customer_id),
    status: progress.status_of(missing, declines),
    missing,
    asked_at: owned.request.asked_at,
  }
}

fn matches(row: InboxRow, query: Query) -> Bool {
  (statuses, code) = (query.filter_values("status"), query.filter_value("lacks"))
  query.search_words().all(word => text_search.contains("{row.title} {row.customer}", word))
    and (statuses.is_empty() or statuses.has(row.status.name))
    and (code.is_empty() or row.missing.any(character => code_of(character) == code))
}

fn in_order(rows: [InboxRow], query: Query) -> List<InboxRow> {
  order = query.order("-asked_at")
  ascending = match order.field {
    "title" => rows.sorted_by(row => text_search.fold(row.title))
    "missing" => rows.sorted_by(row => row.missing.size)
    "status" => rows.sorted_by(row => Int(row.status))
    else => rows.sorted_by(row => row.asked_at)
  }

  if order.is_descending { ascending.reversed() } else { ascending }
}
