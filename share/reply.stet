// An institution's reply, as the book keeps it and as a form sends it.
import time
import ./directory { InstitutionName, Names }
import ./trail { Account, Count, DoesNotAddUp, Figures, Misfit, PositiveCount, Statement, Year }

pub type Gist = Text
  where not it.is_blank() and it.char_count() <= 5_000,
    "Say what the reply says, in up to 5,000 characters."

// A reply has no figures if it only says something like "We're looking into it".
pub data Entry { institution: Int, dated: time.Date, gist: Gist, figures: Figures? }

// A reply that's set aside or struck out stays in the book, but changes no figure.
pub type Standing = stands | set_aside | struck

pub fn Entry.statement(self, number: Int) -> Statement? {
  Statement { reply: number, institution: @institution, dated: @dated, figures: try @figures }
}

// Says why an account can't be as a reply would leave it.
pub fn describe_excess(name: Str, account: Account) -> Text {
  claimed = account.held + account.returned + account.passed
  "{name} would have {claimed.with_commas()} held, returned or passed on, out of "
    + "{account.received.with_commas()} known to have reached it."
}

fn describe_misfit(misfit: Misfit, names: Names) -> Text {
  name = names.of(misfit.institution)
  match misfit.fault {
    :claims_too_many(account) => describe_excess(name, account)
    :held_too_many(held, received) => "{name} would have held {held.with_commas()}, out of "
      + "{received.with_commas()} known to have reached it."
    :passes_too_soon(transfer, received) => "{name} would have passed "
      + "{transfer.count.with_commas()} to {names.of(transfer.to)}, out of "
      + "{received.with_commas()} known to have reached it before that."
  }
}

// Says why a change is refused, and names the reply that it would break if that's another one.
pub fn why_not(refusal: DoesNotAddUp, changed_reply: Int?, names: Names) -> Text {
  if refusal.misfits.first_where(it => it.reply == changed_reply) is some(own) {
    return "This doesn't add up. {describe_misfit(own, names)}"
  }

  other = refusal.misfits[0]
  "Reply no. {other.reply} would no longer add up. {describe_misfit(other, names)} "
    + "Correct it or set it aside first."
}

// A form gives institutions by their names, which may be new to the book.
pub data ReplyForm { from: InstitutionName, dated: time.Date, gist: Gist, figures: FiguresForm? }
pub data FiguresForm { held: Count, returned: Count = 0, transfers: List<TransferForm> = [] }
pub data TransferForm { to: InstitutionName, count: PositiveCount, year: Year? = none }

pub fn ReplyForm.of(entry: Entry, names: Names) -> ReplyForm {
  figures = entry.figures.map(it => FiguresForm {
    held: it.held,
    returned: it.returned,
    transfers: it.transfers.map(transfer => TransferForm {
      to: names.of(transfer.to),
      count: transfer.count,
      year: transfer.year,
    }),
  })

  ReplyForm { from: names.of(entry.institution), dated: entry.dated, gist: entry.gist, figures }
}
