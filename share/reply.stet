// An institution's reply, as the book keeps it and as a form sends it.
import time
import ./directory { InstitutionName, Names }
import ./trail { Account, Count, Figures, PositiveCount, Statement, Year }

pub type Gist = Text
  where not it.is_blank() and it.char_count() <= 5_000,
    "Say what the reply says, in up to 5,000 characters."

// A reply has no figures if it only says something like "We're looking into it".
pub data Entry { institution: Int, dated: time.Date, gist: Gist, figures: Figures? }

// A reply that's set aside or struck out stays in the book, but changes no figure.
pub type Standing = stands | set_aside | struck

pub fn Entry.statement(self, number: Int) -> Statement? {
  Statement { reply: number, institution: @institution, dated: @dated, figures: try @figures }
}

// Says why an account can't be as a reply would leave it.
pub fn describe_excess(name: Str, account: Account) -> Text {
  claimed = account.held + account.returned + account.passed
  "{name} would have {claimed.with_commas()} held, returned or passed on, out of "
    + "{account.received.with_commas()} known to have reached it."
}

// A form gives institutions by their names, which may be new to the book.
pub data ReplyForm { from: InstitutionName, dated: time.Date, gist: Gist, figures: FiguresForm? }
pub data FiguresForm { held: Count, returned: Count = 0, transfers: List<TransferForm> = [] }
pub data TransferForm { to: InstitutionName, count: PositiveCount, year: Year? = none }

pub fn ReplyForm.of(entry: Entry, names: Names) -> ReplyForm {
  figures = entry.figures.map(it => FiguresForm {
    held: it.held,
    returned: it.returned,
    transfers: it.transfers.map(transfer => TransferForm {
      to: names.of(transfer.to),
      count: transfer.count,
      year: transfer.year,
    }),
  })

  ReplyForm { from: names.of(entry.institution), dated: entry.dated, gist: entry.gist, figures }
}
