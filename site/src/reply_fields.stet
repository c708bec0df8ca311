// The fields of a reply, for logging one and for correcting one.
import editing { Draft }
import icons { Icon }
import ../../share/directory { Names }
import ../../share/reply_form { FiguresForm, ReplyForm, TransferForm }
import ./institution_field { InstitutionField }
import ./layout { Field, LongField }

pub view ReplyFields(edit draft: Draft<ReplyForm>, names: Names) {
  <InstitutionField label="From" names={names} name={edit @draft.from}/>
  <Field label="Date on the reply" type="date" value={edit @draft.dated} required/>
  <LongField
    label="What it says"
    hint="The gist, with any catalog numbers. Every researcher can read this."
    value={edit @draft.gist}
    rows="3"
    required
  />
  <label><input type="checkbox" checked={edit @draft.figures}/> "It gives figures"</label>
  <FiguresFields figures={edit @draft.figures} names={names}/>
}

// The page forgets what was typed in a field once that's no longer drawn. So these are hidden while
// they're switched off, and a row keeps its key when others come and go.
view FiguresFields(edit figures: Draft<FiguresForm?>, names: Names) {
  var removed_keys = List<Int>()
  live row_keys = List
    .filled_by(@figures.transfers.size + @removed_keys.size, i => i)
    .filter(it => not @removed_keys.has(it))

  // A field that followed a renaming would switch the figures on, so that waits until they are.
  var shown_names = names

  task follow_names {
    restart on (names, @figures.is_on())

    if @figures.is_on() { @shown_names = names }
  }

  <fieldset class="figures" hidden={not @figures.is_on()} disabled={not @figures.is_on()}>
    <p class="muted">
      "Give all that's held there now, but leave out any returns and transfers that an earlier reply reported."
    </p>
    <p class="muted">
      "Do include returns that the officer has recorded as handovers. A reply's returns first confirm "
      "its writer's handovers of that day or earlier that aren't confirmed yet, and only the rest count as new."
    </p>
    <div class="pair">
      <Field label="Held there now" inputmode="numeric" value={edit @figures.held} required/>
      <Field label="Returned to the tribe" inputmode="numeric" value={edit @figures.returned}/>
    </div>
    for i, _ in @figures.transfers key @row_keys[i] {
      // allow(old-index): a field follows a renaming with no wait, so its row can't move first.
      <TransferFields
        number={i + 1}
        row={@row_keys[i]}
        transfer={edit @figures.transfers[i]}
        names={@shown_names}
        on.remove={
          @removed_keys.push(@row_keys[i])
          _ = @figures.transfers.remove(i)
        }
      />
    }
    <div>
      <button type="button" on.click={_ = @figures.transfers.add()}>
        <Icon name={icons.plus}/>
        "Add items passed elsewhere"
      </button>
    </div>
  </fieldset>
}

// The page doesn't quote a text that a field of the same name shows, so each row has its own names.
view TransferFields(
  number: Int,
  row: Int,
  edit transfer: Draft<TransferForm>,
  names: Names,
  on.remove,
) {
  <div class="transfer" role="group" aria-label="Transfer {number}">
    <InstitutionField label="Passed to" field="to-{row}" names={names} name={edit @transfer.to}/>
    <Field
      label="How many"
      name="count-{row}"
      inputmode="numeric"
      autocomplete="off"
      value={edit @transfer.count}
      required
    />
    <Field
      label="Year"
      name="year-{row}"
      inputmode="numeric"
      autocomplete="off"
      value={edit @transfer.year}
    />
    <button
      type="button"
      class="ghost icon"
      aria-label="Remove transfer {number}"
      on.click={on.remove()}
    >
      <Icon name={icons.x}/>
    </button>
  </div>
}
