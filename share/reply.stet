// An institution's reply, as the book keeps it and as a form sends it.
import time
import ./directory { InstitutionName, Names }
import ./handovers { Handover }
import ./trail { Count, DoesNotAddUp, Figures, Misfit, PositiveCount, Statement, Year }

pub type Gist = Text
  where not it.is_blank() and it.char_count() <= 5_000,
    "Say what the reply says, in up to 5,000 characters."

// A reply has no figures if it only says something like "We're looking into it".
pub data Entry { institution: Int, dated: time.Date, gist: Gist, figures: Figures? }

// A reply that's set aside or struck out stays in the book, but changes no figure.
pub type Standing = stands | set_aside | struck

pub fn Entry.statement(self, number: Int) -> Statement? {
  Statement { reply: number, institution: @institution, dated: @dated, figures: try @figures }
}

pub const self_transfer_refusal = "An institution can't pass items to itself."

fn describe(misfit: Misfit, names: Names) -> Text {
  cause = if misfit.cause is :handovers(found) { "With {naming(found)}, " } else { "" }
  start = "{cause}{names.of(misfit.institution)} would have"
  match misfit.fault {
    :claims_too_many(account) => {
      claimed = account.held + account.returned + account.passed
      "{start} {claimed.with_commas()} held, returned or passed on, {out_of(account.received)}."
    }
    :hands_over_too_many(handed_over, held) => {
      "{start} handed over {handed_over.with_commas()}, out of {held.with_commas()} known to be held there."
    }
    :held_too_many(held, received) => "{start} held {held.with_commas()}, {out_of(received)}."
    :passes_too_soon(passed, received) => {
      "{start} passed on {passed.with_commas()} at once, {out_of(received)} before that."
    }
  }
}

const most_named = 3

fn naming(handovers: [Handover]) -> Text {
  var named = handovers[..min(handovers.size, most_named)].map(it => {
    "the handover of {it.count.with_commas()} on {it.dated} (request no. {it.request})"
  })

  if handovers.size > most_named {
    named.push("{(handovers.size - most_named).with_commas()} more")
  }

  named.join(" and ")
}

fn out_of(received: Int) -> Text { "out of {received.with_commas()} known to have reached it" }

// Says what's wrong with the figures, without saying which reply gave them.
pub fn what_is_wrong(refusal: DoesNotAddUp, names: Names) -> Text {
  first = refusal.misfits[0]
  if first.cause is :handovers(_) { return describe(first, names) }
  describe(first, names) + about_handovers(refusal, names)
}

// Says why a change is refused. It names the reply that it would break if that's another one, and
// any handovers that are a cause.
pub fn why_not(refusal: DoesNotAddUp, changed: [Int], names: Names) -> Text {
  about_replies(refusal, Set.of(changed), names) + about_handovers(refusal, names)
}

fn about_replies(refusal: DoesNotAddUp, changed: Set<Int>, names: Names) -> Text {
  for misfit in refusal.misfits {
    if misfit.cause is :reply(own) and changed.has(own) {
      subject = if changed.size == 1 { "This" } else { "Reply no. {own}" }
      return "{subject} doesn't add up. {describe(misfit, names)}"
    }
  }

  first = refusal.misfits[0]
  :reply(other) = first.cause else return "This doesn't add up."
  "Reply no. {other} would no longer add up. {describe(first, names)} "
    + "Correct it or set it aside first, together with any replies that depend on it."
}

// A sentence to add to a refusal, or nothing if no handover is a cause.
pub fn about_handovers(refusal: DoesNotAddUp, names: Names) -> Text {
  misfit = refusal.misfits.first_where(it => it.cause is :handovers(_)) else return ""
  " {describe(misfit, names)}"
}

// A form gives institutions by their names, which may be new to the book.
pub data ReplyForm { from: InstitutionName, dated: time.Date, gist: Gist, figures: FiguresForm? }
pub data FiguresForm { held: Count, returned: Count = 0, transfers: List<TransferForm> = [] }
pub data TransferForm { to: InstitutionName, count: PositiveCount, year: Year? = none }

pub fn ReplyForm.of(entry: Entry, names: Names) -> ReplyForm {
  figures = entry.figures.map(it => FiguresForm {
    held: it.held,
    returned: it.returned,
    transfers: it.transfers.map(transfer => TransferForm {
      to: names.of(transfer.to),
      count: transfer.count,
      year: transfer.year,
    }),
  })

  ReplyForm { from: names.of(entry.institution), dated: entry.dated, gist: entry.gist, figures }
}
