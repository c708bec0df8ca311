// The list of institutions to write to, for one collection or for all of them.
import fields
import locale
import extra/data_table
import ../../src/leads { Lead, Progress }

// A table can't sort by a variant that holds dates, so the progress is here as its words.
data Row {
  collection: Int,
  title: Text,
  institution: Int,
  name: Text,
  unexplained: Int,
  status: Text,
  tone: Tone,
}

type Tone = primary | warning | danger | muted

Row is fields.Fields

table describe(progress: Progress) -> (Text, Tone) {
  :not_written      => ("Not written to yet", :primary)
  :answered(on_day) => ("Replied in part on {locale.date(on_day)}", :warning)
  :overdue(since)   => ("No answer since {locale.date(since)}", :danger)
  :waiting(since)   => ("Waiting since {locale.date(since)}", :muted)
}

fn row_for(lead: Lead) -> Row {
  Lead { collection, title, institution, name, unexplained, progress } = lead
  (status, tone) = describe(progress)
  Row { collection, title, institution, name, unexplained, status, tone }
}

pub view LeadsTable(found: List<Lead>, shows_collections: Bool = false) {
  live rows = found.map(lead => row_for(lead))
  live columns = [
    data_table.column("name", "Institution", cell_class: "wrap"),
    data_table.column("title", "Collection", hidden: not shows_collections, cell_class: "wrap"),
    data_table.column("unexplained", "Yet to explain", width: 130),
    data_table.column("status", "Where it stands", width: 320, cell_class: "wrap"),
    data_table.actions_column("What to do", width: 190),
  ]
  live table =
    data_table.table(@rows, row => "{row.collection} {row.institution}", @columns, is_paged: false)

  if shows_collections and not found.is_empty() { <data_table.Search table={@table}/> }
  <data_table.Table
    table={@table}
    label="Institutions to write to"
    class="leads"
    empty="No institution has anything left to explain."
  >
    view cell(row, field) {
      match field {
        "title" => <a href="/collections/{row.collection}">{row.title}</a>
        "unexplained" => <strong class="shortfall">{row.unexplained.with_commas()}</strong>
        "status" => <span class="status {row.tone.name}">{row.status}</span>
        "actions" => <LeadButtons row={row}/>
        else => "{@table.cell_text(row, field)}"
      }
    }
  </data_table.Table>
}

view LeadButtons(row: Row) {
  <span class="row actions">
    <a
      class="button small"
      href="/collections/{row.collection}/letter?to={row.institution}"
      aria-label="Write to {row.name} about {row.title}"
    >
      "Write"
    </a>
    <a
      class="button ghost small"
      href="/collections/{row.collection}/reply?from={row.institution}"
      aria-label="Log a reply from {row.name} about {row.title}"
    >
      "Log reply"
    </a>
  </span>
}
