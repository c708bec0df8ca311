// Phrases that several screens use.
import locale
import ../../share/book { Origin, Signature }
import ../../share/directory { Names }
import ../../share/request { Status }
import ../../share/trail { Transfer }

pub fn items(count: Int) -> Text {
  if count == 1 { "1 item" } else { "{count.with_commas()} items" }
}

pub fn in_year(year: Int?) -> Text {
  if year is some(known) { " in {known}" } else { "" }
}

pub fn first_receipt(origin: Origin) -> Text {
  "{items(origin.count)}, first received by {origin.first_institution}{in_year(origin.year)}"
}

pub fn passed_to(transfer: Transfer, names: Names) -> Text {
  "Passed {transfer.count.with_commas()} to {names.of(transfer.to)}{in_year(transfer.year)}"
}

pub fn signed(signature: Signature) -> Text {
  "by {signature.name} on {locale.moment_date(signature.at)}"
}

// What has come of a request, in a few short sentences.
pub fn progress_so_far(status: Status) -> Text {
  var parts = List<Text>()
  if status.agreed_on is some(day) { parts.push("Agreed on {locale.date(day)}.") }
  if status.handed_over_on is some(day) {
    parts.push("{status.handed_over.with_commas()} handed over by {locale.date(day)}.")
  }

  if status.stage is :open {
    parts.push("{status.outstanding.with_commas()} outstanding.")
  }

  parts.join(" ")
}
