// Reads what a tab shows, and fills in its forms.
import test_tabs { BrowserTab, css }

// What's returned, held and unexplained, and their total.
pub fn balance(tab: BrowserTab) -> List<Text> { tab.texts(css(".balance dd")) }

// Each row of a table, as one text.
pub fn rows(tab: BrowserTab, table: Str = ".accounts") -> List<Text> {
  columns = tab.count(css("{table} thead th"))
  tab.texts(css("{table} tbody td")).chunks(columns).map(cells => cells.join(" | "))
}

pub fn begin_reply(tab: BrowserTab, from: Str, held: Str) {
  tab.click("Log a reply")
  tab.type("From", from)
  tab.type("Date on the reply", "2027-03-01")
  tab.type("What it says", "They checked the ledger.")
  tab.type("Held there now", held)
}

pub type TransferField = to | count | year

// One field of a reply's transfer. The rows count from 1.
pub fn transfer_field(row: Int, field: TransferField) -> Text {
  css("[aria-label='Transfer {row}'] > :nth-child({Int(field) + 1}) input")
}

// Adds a row to a reply's transfers, and types these into its first fields.
pub fn add_transfer(tab: BrowserTab, texts: [Text]) {
  tab.click("Add items passed elsewhere")
  row = tab.count(css(".transfer"))
  for i, text in texts { tab.type(transfer_field(row, TransferField.all[i]), text) }
}
