// The fields of a reply, and the sum that's worked out beside them as they're typed.
import editing { Draft }
import icons { Icon }
import locale
import ../../share/book { Book }
import ../../share/directory { NameIndex, Names }
import ../../share/reply {
  FiguresForm, ReplyForm, TransferForm, about_handovers, self_transfer_refusal, why_not,
}
import ../../share/trail { Account, DoesNotAddUp, Figures, Statement, Transfer }
import ./institution_field { InstitutionField }
import ./layout { Field, LongField }
import ./wording { items, passed_to }

pub view ReplyFields(edit draft: Draft<ReplyForm>, names: Names) {
  <InstitutionField label="From" names={names} name={edit @draft.from}/>
  <Field label="Date on the reply" type="date" value={edit @draft.dated} required/>
  <LongField
    label="What it says"
    hint="The gist, with any catalog numbers. Every researcher can read this."
    value={edit @draft.gist}
    rows="3"
    required
  />
  <label><input type="checkbox" checked={edit @draft.figures}/> "It gives figures"</label>
  <FiguresFields figures={edit @draft.figures} names={names}/>
}

// The page forgets what was typed in a field once that's no longer drawn. So these are hidden while
// they're switched off, and a row keeps its key when others come and go.
view FiguresFields(edit figures: Draft<FiguresForm?>, names: Names) {
  var removed_keys = List<Int>()
  live row_keys = List
    .filled_by(@figures.transfers.size + @removed_keys.size, i => i)
    .filter(it => not @removed_keys.has(it))

  // A field that followed a renaming would switch the figures on, so that waits until they are.
  var shown_names = names

  task follow_names {
    restart on (names, @figures.is_on())

    if @figures.is_on() { @shown_names = names }
  }

  <fieldset class="figures" hidden={not @figures.is_on()} disabled={not @figures.is_on()}>
    <p class="muted">
      "Give all that's held there now, but leave out any returns and transfers that an earlier reply reported."
    </p>
    <p class="muted">
      "Do include returns that the officer has recorded as handovers. A reply's returns first confirm "
      "its writer's handovers of that day or earlier that aren't confirmed yet, and only the rest count as new."
    </p>
    <div class="pair">
      <Field label="Held there now" inputmode="numeric" value={edit @figures.held} required/>
      <Field label="Returned to the tribe" inputmode="numeric" value={edit @figures.returned}/>
    </div>
    for i, _ in @figures.transfers key @row_keys[i] {
      // allow(old-index): a field follows a renaming with no wait, so its row can't move first.
      <TransferFields
        number={i + 1}
        row={@row_keys[i]}
        transfer={edit @figures.transfers[i]}
        names={@shown_names}
        on.remove={
          @removed_keys.push(@row_keys[i])
          _ = @figures.transfers.remove(i)
        }
      />
    }
    <div>
      <button type="button" on.click={_ = @figures.transfers.add()}>
        <Icon name={icons.plus}/>
        "Add items passed elsewhere"
      </button>
    </div>
  </fieldset>
}

// The page doesn't quote a text that a field of the same name shows, so each row has its own names.
view TransferFields(
  number: Int,
  row: Int,
  edit transfer: Draft<TransferForm>,
  names: Names,
  on.remove,
) {
  <div class="transfer" role="group" aria-label="Transfer {number}">
    <InstitutionField label="Passed to" field="to-{row}" names={names} name={edit @transfer.to}/>
    <Field
      label="How many"
      name="count-{row}"
      inputmode="numeric"
      autocomplete="off"
      value={edit @transfer.count}
      required
    />
    <Field
      label="Year"
      name="year-{row}"
      inputmode="numeric"
      autocomplete="off"
      value={edit @transfer.year}
    />
    <button
      type="button"
      class="ghost icon"
      aria-label="Remove transfer {number}"
      on.click={on.remove()}
    >
      <Icon name={icons.x}/>
    </button>
  </div>
}

// Stands for any institution that isn't in the book yet, since ids start at 1.
const unknown_writer = 0
const unknown_receiver = -1

// Reads what has been typed so far as reply `number`, taking a blank figure for 0.
pub fn typed_statement(draft: Draft<ReplyForm>, number: Int, index: NameIndex) -> Statement? {
  if not draft.figures.is_on() { return none }
  transfers = draft.figures.transfers.filter_map(it => Transfer {
    to: index.find(it.to.text()) else unknown_receiver,
    count: try it.count.value(),
  })

  Statement {
    reply: number,
    institution: index.find(try draft.from.value()) else unknown_writer,
    dated: try draft.dated.value(),
    figures: Figures {
      held: draft.figures.held.value() else 0,
      returned: draft.figures.returned.value() else 0,
      transfers,
    },
  }
}

// Shows the writer's account as the draft of reply `number` would leave it, and whether the whole
// collection would then add up.
pub view Tally(book: Book, number: Int, draft: Draft<ReplyForm>, is_set_aside: Bool = false) {
  live index = NameIndex(book.names)
  live statement = typed_statement(draft, number, @index)
  live refusal = book.refusal_with(number, @statement)

  <aside class="card stack tally" aria-label="Does it add up?">
    <h2>"Does it add up?"</h2>
    if @statement?.passes_to_itself() == true {
      <p class="alert danger" role="status">{self_transfer_refusal}</p>
    } else if @statement is some(typed) {
      after = book.account_with(typed)
      <Sum account={after}/>
      <Verdict left={after.unexplained()} refusal={@refusal} number={number} names={book.names}/>
      if is_set_aside {
        <p class="muted">
          "That's if it were counted. It's saved either way, and stays set aside."
        </p>
      }
      <AlreadyCounted book={book} typed={typed}/>
      <HandedOver book={book} typed={typed}/>
      if after.has_later_word(typed.dated) {
        <p class="muted">
          "A reply with a later date says what's held there now, so that figure stands."
        </p>
      }
    } else if not draft.figures.is_on() and @refusal is some(found) {
      <p class="alert danger" role="status">{why_not(found, [number], book.names)}</p>
    } else {
      <p class="muted">"Once there's an institution, a date and figures, the sum is shown here."</p>
    }
  </aside>
}

// A second letter often repeats the first, so this shows what mustn't be entered again.
view AlreadyCounted(book: Book, typed: Statement) {
  live others =
    book.statements().filter(it => it.institution == typed.institution and it.reply != typed.reply)
  live returned = @others.sum(it => it.figures.returned)
  live transfers = @others.flat_map(it => it.figures.transfers)

  if @returned > 0 or not @transfers.is_empty() {
    <h3>"Counted from other replies"</h3>
    <p class="legend">
      if @returned > 0 {
        <span class="returned">"Returned {@returned.with_commas()}"</span>
      }
      for i, transfer in @transfers key i {
        <span class="passed">{passed_to(transfer, book.names)}</span>
      }
    </p>
  }
}

view HandedOver(book: Book, typed: Statement) {
  live own =
    book.handovers.filter(it => it.institution == typed.institution).sorted_by(it => it.dated)

  if not @own.is_empty() {
    <h3>"Counted from handovers"</h3>
    <p class="legend">
      for i, it in @own key i {
        <span class="returned">
          "Handed over {it.count.with_commas()} on {locale.date(it.dated)}"
        </span>
      }
    </p>
    if @own.any(it => it.is_after(typed.dated)) {
      <p class="muted">
        "Any that are dated after the latest reply are taken from what it says is held."
      </p>
    }
  }
}

view Sum(account: Account) {
  <dl>
    <div><dt>"Received"</dt><dd>{account.received.with_commas()}</dd></div>
    <div><dt>"Held"</dt><dd>{account.held.with_commas()}</dd></div>
    <div><dt>"Returned, in all"</dt><dd>{account.returned.with_commas()}</dd></div>
    <div><dt>"Passed on, in all"</dt><dd>{account.passed.with_commas()}</dd></div>
  </dl>
}

view Verdict(left: Int, refusal: DoesNotAddUp?, number: Int, names: Names) {
  <div role="status">
    // A writer that isn't in `names` yet has received nothing, so any fault of its own ends here.
    if left < 0 {
      <p class="alert danger">
        "That's {items(-left)} more than it's known to have received."
        if refusal is some(found) { {about_handovers(found, names)} }
      </p>
    } else if refusal is some(found) {
      <p class="alert danger">{why_not(found, [number], names)}</p>
    } else if left > 0 {
      <p class="alert warning">"That leaves {items(left)} to explain."</p>
    } else {
      <p class="alert success">"That leaves nothing to explain."</p>
    }
  </div>
}
