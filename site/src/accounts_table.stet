// What has become of the items at each institution on a trail.
import fields
import extra/data_table
import ../../share/book { Book }
import ../../share/trail { Trail }

data Stop {
  id: Int,
  name: Text,
  received: Int,
  passed: Int,
  returned: Int,
  held: Int,
  unexplained: Int,
}

Stop is fields.Fields

fn stop_at(id: Int, book: Book, trail: Trail) -> Stop {
  account = trail.account(id)
  Stop {
    id,
    name: book.names.of(id),
    received: account.received,
    passed: account.passed,
    returned: account.returned,
    held: account.held,
    unexplained: account.unexplained(),
  }
}

pub view AccountsTable(book: Book, trail: Trail) {
  live stops = trail.stops().map(id => stop_at(id, book, trail))
  live columns = [
    data_table.column("name", "Institution", width: 340, cell_class: "wrap"),
    data_table.column("received", "Received"),
    data_table.column("passed", "Passed on"),
    data_table.column("returned", "Returned"),
    data_table.column("held", "Held"),
    data_table.column("unexplained", "Unexplained"),
  ]
  live table = data_table.table(@stops, stop => "{stop.id}", @columns, is_paged: false)

  <data_table.Table table={@table} label="Accounts" class="accounts">
    view cell(stop, field) {
      if field == "unexplained" and stop.unexplained > 0 {
        <strong class="shortfall">{stop.unexplained.with_commas()}</strong>
      } else {
        "{@table.cell_text(stop, field)}"
      }
    }
  </data_table.Table>
}
