// An institution's reply, as a form sends it.
import time
import ./directory { InstitutionName, Names }
import ./reply { Entry, Gist }
import ./trail { Count, PositiveCount, Year }

// A form gives institutions by their names, which may be new to the book.
pub data ReplyForm { from: InstitutionName, dated: time.Date, gist: Gist, figures: FiguresForm? }
pub data FiguresForm { held: Count, returned: Count = 0, transfers: List<TransferForm> = [] }
pub data TransferForm { to: InstitutionName, count: PositiveCount, year: Year? = none }

pub fn ReplyForm.of(entry: Entry, names: Names) -> ReplyForm {
  figures = entry.figures.map(it => FiguresForm {
    held: it.held,
    returned: it.returned,
    transfers: it.transfers.map(transfer => TransferForm {
      to: names.of(transfer.to),
      count: transfer.count,
      year: transfer.year,
    }),
  })

  ReplyForm { from: names.of(entry.institution), dated: entry.dated, gist: entry.gist, figures }
}
