// The words that say why replies or handovers don't add up, for the server and the page alike.
import ./directory { Names }
import ./handovers { Handover }
import ./trail { DoesNotAddUp, Misfit }

pub const self_transfer_refusal = "An institution can't pass items to itself."

// Says why a change is refused. It names the reply that it would break if that's another one, and
// any handovers that are a cause.
pub fn why_not(refusal: DoesNotAddUp, changed: [Int], names: Names) -> Text {
  about_replies(refusal, Set.of(changed), names) + about_handovers(refusal, names)
}

// Says what's wrong with the figures, without saying which reply gave them.
pub fn what_is_wrong(refusal: DoesNotAddUp, names: Names) -> Text {
  first = refusal.misfits[0]
  if first.cause is :handovers(_) { return describe(first, names) }
  describe(first, names) + about_handovers(refusal, names)
}

fn about_replies(refusal: DoesNotAddUp, changed: Set<Int>, names: Names) -> Text {
  for misfit in refusal.misfits {
    if misfit.cause is :reply(own) and changed.has(own) {
      subject = if changed.size == 1 { "This" } else { "Reply no. {own}" }
      return "{subject} doesn't add up. {describe(misfit, names)}"
    }
  }

  first = refusal.misfits[0]
  :reply(other) = first.cause else return "This doesn't add up."
  "Reply no. {other} would no longer add up. {describe(first, names)} "
    + "Correct it or set it aside first, together with any replies that depend on it."
}

// A sentence to add to a refusal, or nothing if no handover is a cause.
pub fn about_handovers(refusal: DoesNotAddUp, names: Names) -> Text {
  misfit = refusal.misfits.first_where(it => it.cause is :handovers(_)) else return ""
  " {describe(misfit, names)}"
}

fn describe(misfit: Misfit, names: Names) -> Text {
  cause = if misfit.cause is :handovers(found) { "With {naming(found)}, " } else { "" }
  start = "{cause}{names.of(misfit.institution)} would have"
  match misfit.fault {
    :claims_too_many(account) => {
      claimed = account.held + account.returned + account.passed
      "{start} {claimed.with_commas()} held, returned or passed on, {out_of(account.received)}."
    }
    :hands_over_too_many(handed_over, held) => {
      "{start} handed over {handed_over.with_commas()}, out of {held.with_commas()} known to be held there."
    }
    :held_too_many(held, received) => "{start} held {held.with_commas()}, {out_of(received)}."
    :passes_too_soon(passed, received) => {
      "{start} passed on {passed.with_commas()} at once, {out_of(received)} before that."
    }
  }
}

const most_named = 3

fn naming(handovers: [Handover]) -> Text {
  var named = handovers[..min(handovers.size, most_named)].map(it => {
    "the handover of {it.count.with_commas()} on {it.dated} (request no. {it.request})"
  })

  if handovers.size > most_named {
    named.push("{(handovers.size - most_named).with_commas()} more")
  }

  named.join(" and ")
}

fn out_of(received: Int) -> Text { "out of {received.with_commas()} known to have reached it" }
