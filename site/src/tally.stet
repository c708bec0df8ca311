// The sum that's worked out beside a reply's form, as it's typed.
import locale
import ../../share/book { Book }
import ../../share/directory { Names }
import ../../share/refusals { about_handovers, self_transfer_refusal, why_not }
import ../../share/trail { Account, DoesNotAddUp, Statement }
import ./reply_draft { reply_trial }
import ./wording { items, passed_to }

// Shows the writer's account as the draft of reply `number` would leave it, and whether the whole
// collection would then add up.
pub view Tally(book: Book, number: Int, trial: reply_trial, is_set_aside: Bool = false) {
  <aside class="card stack tally" aria-label="Does it add up?">
    <h2>"Does it add up?"</h2>
    if trial.statement?.passes_to_itself() == true {
      <p class="alert danger" role="status">{self_transfer_refusal}</p>
    } else if trial.statement is some(typed) {
      after = book.account_with(typed)
      <Sum account={after}/>
      <Verdict
        left={after.unexplained()}
        refusal={trial.refusal}
        number={number}
        names={book.names}
      />
      if is_set_aside {
        <p class="muted">
          "That's if it were counted. It's saved either way, and stays set aside."
        </p>
      }
      <AlreadyCounted book={book} typed={typed}/>
      <HandedOver book={book} typed={typed}/>
      if after.has_later_word(typed.dated) {
        <p class="muted">
          "A reply with a later date says what's held there now, so that figure stands."
        </p>
      }
    } else if not trial.has_figures and trial.refusal is some(found) {
      <p class="alert danger" role="status">{why_not(found, [number], book.names)}</p>
    } else {
      <p class="muted">"Once there's an institution, a date and figures, the sum is shown here."</p>
    }
  </aside>
}

// A second letter often repeats the first, so this shows what mustn't be entered again.
view AlreadyCounted(book: Book, typed: Statement) {
  live others =
    book.statements().filter(it => it.institution == typed.institution and it.reply != typed.reply)
  live returned = @others.sum(it => it.figures.returned)
  live transfers = @others.flat_map(it => it.figures.transfers)

  if @returned > 0 or not @transfers.is_empty() {
    <h3>"Counted from other replies"</h3>
    <p class="legend">
      if @returned > 0 {
        <span class="returned">"Returned {@returned.with_commas()}"</span>
      }
      for i, transfer in @transfers key i {
        <span class="passed">{passed_to(transfer, book.names)}</span>
      }
    </p>
  }
}

view HandedOver(book: Book, typed: Statement) {
  live own =
    book.handovers.filter(it => it.institution == typed.institution).sorted_by(it => it.dated)

  if not @own.is_empty() {
    <h3>"Counted from handovers"</h3>
    <p class="legend">
      for i, it in @own key i {
        <span class="returned">
          "Handed over {it.count.with_commas()} on {locale.date(it.dated)}"
        </span>
      }
    </p>
    if @own.any(it => it.is_after(typed.dated)) {
      <p class="muted">
        "Any that are dated after the latest reply are taken from what it says is held."
      </p>
    }
  }
}

view Sum(account: Account) {
  <dl>
    <div><dt>"Received"</dt><dd>{account.received.with_commas()}</dd></div>
    <div><dt>"Held"</dt><dd>{account.held.with_commas()}</dd></div>
    <div><dt>"Returned, in all"</dt><dd>{account.returned.with_commas()}</dd></div>
    <div><dt>"Passed on, in all"</dt><dd>{account.passed.with_commas()}</dd></div>
  </dl>
}

view Verdict(left: Int, refusal: DoesNotAddUp?, number: Int, names: Names) {
  <div role="status">
    // A writer that isn't in `names` yet has received nothing, so any fault of its own ends here.
    if left < 0 {
      <p class="alert danger">
        "That's {items(-left)} more than it's known to have received."
        if refusal is some(found) { {about_handovers(found, names)} }
      </p>
    } else if refusal is some(found) {
      <p class="alert danger">{why_not(found, [number], names)}</p>
    } else if left > 0 {
      <p class="alert warning">"That leaves {items(left)} to explain."</p>
    } else {
      <p class="alert success">"That leaves nothing to explain."</p>
    }
  </div>
}
