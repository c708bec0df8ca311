// The list of items to bring home, for one collection or for all of them.
import locale
import extra/data_table
import ../../src/holdings { Holding, OpenRequest }
import ./request_items { RecordLinks }
import ./wording { items, progress_so_far }

pub view HoldingsTable(found: List<Holding>, is_officer: Bool, shows_collections: Bool = false) {
  live columns = [
    data_table.column("name", "Institution", cell_class: "wrap"),
    data_table.column("title", "Collection", hidden: not shows_collections, cell_class: "wrap"),
    data_table.column("held", "Held", width: 110),
    data_table.column("outstanding", "Outstanding", width: 130),
    data_table.column("not_asked_for", "Not yet asked for", width: 160),
    data_table.column("standing", "Open requests", width: 330, cell_class: "wrap", has_data: false),
  ]
  live table =
    data_table.table(found, row => "{row.collection} {row.institution}", @columns, is_paged: false)

  if shows_collections and not found.is_empty() { <data_table.Search table={@table}/> }
  <data_table.Table
    table={@table}
    label="Items to bring home"
    class="holdings in-pane"
    empty="No items are known to be held, and none are outstanding."
  >
    view cell(row, field) {
      match field {
        "title" => <a href="/collections/{row.collection}">{row.title}</a>
        "standing" => <OpenRequests holding={row} is_officer={is_officer}/>
        else => "{@table.cell_text(row, field)}"
      }
    }
  </data_table.Table>
}

view OpenRequests(holding: Holding, is_officer: Bool) {
  <div class="stack open-requests">
    if holding.outstanding > holding.held {
      <strong class="shortfall">"More is outstanding than is held."</strong>
    }
    if holding.requests.is_empty() and not is_officer { <span class="muted">"None"</span> }
    for request in holding.requests {
      <RequestLine request={request}/>
      if is_officer {
        <RecordLinks id={holding.collection} title={holding.title} number={request.number}/>
      }
    }
    if is_officer and holding.not_asked_for > 0 {
      <div class="actions">
        <a
          class="button small"
          href="/collections/{holding.collection}/ask/{holding.institution}"
          aria-label="Ask {holding.name} for items from {holding.title}"
        >
          "Ask for items"
        </a>
      </div>
    }
  </div>
}

view RequestLine(request: OpenRequest) {
  <p>
    if request.is_overdue { <span class="badge danger">"Overdue"</span> " " }
    "No. {request.number}: {items(request.count)} asked for on {locale.date(request.dated)}. "
    {progress_so_far(request.status)}
  </p>
}
