// An institution's reply, as the book keeps it and as a form sends it.
import time
import ./directory { InstitutionName, Names }
import ./trail { Count, DoesNotAddUp, Figures, Misfit, PositiveCount, Statement, Year }

pub type Gist = Text
  where not it.is_blank() and it.char_count() <= 5_000,
    "Say what the reply says, in up to 5,000 characters."

// A reply has no figures if it only says something like "We're looking into it".
pub data Entry { institution: Int, dated: time.Date, gist: Gist, figures: Figures? }

// A reply that's set aside or struck out stays in the book, but changes no figure.
pub type Standing = stands | set_aside | struck

pub fn Entry.statement(self, number: Int) -> Statement? {
  Statement { reply: number, institution: @institution, dated: @dated, figures: try @figures }
}

pub const self_transfer_refusal = "An institution can't pass items to itself."

fn describe(misfit: Misfit, names: Names) -> Text {
  start = "{names.of(misfit.institution)} would have"
  match misfit.fault {
    :claims_too_many(account) => {
      claimed = account.held + account.returned + account.passed
      "{start} {claimed.with_commas()} held, returned or passed on, {out_of(account.received)}."
    }
    :held_too_many(held, received) => "{start} held {held.with_commas()}, {out_of(received)}."
    :passes_too_soon(passed, received) => {
      "{start} passed on {passed.with_commas()} at once, {out_of(received)} before that."
    }
  }
}

fn out_of(received: Int) -> Text { "out of {received.with_commas()} known to have reached it" }

// Says what's wrong with the figures, without saying which reply gave them.
pub fn what_is_wrong(refusal: DoesNotAddUp, names: Names) -> Text {
  describe(refusal.misfits[0], names)
}

// Says why a change is refused, and names the reply that it would break if that's another one.
pub fn why_not(refusal: DoesNotAddUp, changed: [Int], names: Names) -> Text {
  numbers = Set.of(changed)
  if refusal.misfits.first_where(it => numbers.has(it.reply)) is some(own) {
    subject = if numbers.size == 1 { "This" } else { "Reply no. {own.reply}" }
    return "{subject} doesn't add up. {describe(own, names)}"
  }

  other = refusal.misfits[0]
  "Reply no. {other.reply} would no longer add up. {describe(other, names)} "
    + "Correct it or set it aside first, together with any replies that depend on it."
}

// A form gives institutions by their names, which may be new to the book.
pub data ReplyForm { from: InstitutionName, dated: time.Date, gist: Gist, figures: FiguresForm? }
pub data FiguresForm { held: Count, returned: Count = 0, transfers: List<TransferForm> = [] }
pub data TransferForm { to: InstitutionName, count: PositiveCount, year: Year? = none }

pub fn ReplyForm.of(entry: Entry, names: Names) -> ReplyForm {
  figures = entry.figures.map(it => FiguresForm {
    held: it.held,
    returned: it.returned,
    transfers: it.transfers.map(transfer => TransferForm {
      to: names.of(transfer.to),
      count: transfer.count,
      year: transfer.year,
    }),
  })

  ReplyForm { from: names.of(entry.institution), dated: entry.dated, gist: entry.gist, figures }
}
