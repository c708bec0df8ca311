// What a letter of inquiry and a request's letter have in common on the screen.
import editing { Draft }
import icons { Icon }
import locale
import time
import widgets/toasts
import ../../share/book { LetterText }
import ../../src/institutions { ListedInstitution }
import ./institutions_screen { InstitutionEditor }
import ./layout { LongField }

// The end of the form: the letter's words, and the buttons that copy, print and log them.
pub view LetterAndButtons(edit text: Draft<LetterText>) {
  <LongField
    label="Letter"
    hint="Every researcher can read this once it's logged."
    class="letter"
    value={edit @text}
    rows="12"
    required
  />
  <footer>
    <button type="button" on.click={await copy_letter(@text.text())}>
      <Icon name={icons.clipboard}/>"Copy"
    </button>
    <button type="button" on.click={Window.print()}><Icon name={icons.printer}/>"Print"</button>
    <button class="primary">"Log it as sent"</button>
  </footer>
}

fn copy_letter(text: Str) {
  if await Clipboard.write(text) {
    toasts.show("The letter has been copied.", kind: :success)
  } else {
    toasts.show(
      "This browser wouldn't copy it. Select the text and copy it yourself.",
      kind: :error,
    )
  }
}

pub view PrintedLetter(dated: time.Date?, to: Str, address: Str, text: Str) {
  <div class="printed-letter prose">
    if dated is some(day) { <p>{locale.date(day, :long)}</p> }
    <p>"{to}\n{address}"</p>
    <p>{text}</p>
  </div>
}

pub view AddressCard(institution: ListedInstitution) {
  var is_editing = false

  <aside class="card stack" aria-label="Address">
    <h2>"Address"</h2>
    if institution.details.address.is_blank() {
      <p class="muted">"The book has no address for them yet."</p>
    } else {
      <p class="prose">{institution.details.address}</p>
    }
    <div><button class="small" on.click={@is_editing = true}>"Edit the address"</button></div>
  </aside>
  if @is_editing {
    <InstitutionEditor saved={institution} on.close={@is_editing = false}/>
  }
}
