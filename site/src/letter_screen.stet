// The screen where a researcher drafts a letter, and logs it once it's sent.
import editing { Draft }
import router
import widgets/toasts
import ../../share/book { LetterText }
import ../../share/directory { NameIndex }
import ../../src/account
import ../../src/collections
import ../../src/institutions
import ../../src/letters { LetterForm }
import ./institution_field { InstitutionField }
import ./layout { BackToCollection, Field, Shell, today }
import ./letter_parts { AddressCard, LetterAndButtons, PrintedLetter }
import ./letter_text { draft_letter, is_a_draft }

view WriteLetter(id: Int, to: Int? = none) at "/collections/{id}/letter" in Shell {
  live me = await Server.account.me()
  live book = await Server.collections.open(id)
  live listed = await Server.institutions.list()
  live addressee = @listed.first_where(it => it.id == to)
  var opened_on = today()

  // The letter may have been printed by the time that these change, and has to be logged as it was.
  var book_at_start = @book
  var signer = @me.name
  var draft = Draft<LetterForm>.blank().preset((edit new) => {
    if @addressee is some(known) { new.to.set(known.details.name) }
    new.dated.set(@opened_on)
    new.text.set(LetterText.of(draft_letter(@book_at_start, to, @signer)) else return)
  })

  live index = NameIndex(@book.names)
  live recipient_id = @index.find(@draft.to.text())
  live recipient = @listed.first_where(it => it.id == @recipient_id)

  task follow_recipient {
    restart on @recipient?.id

    if @addressee is not none or not is_a_draft(@draft.text.text(), @book_at_start, @signer) {
      return
    }

    text = LetterText.of(draft_letter(@book_at_start, @recipient?.id, @signer)) else return
    if @draft.text.text() != text { @draft.text.set(text) }
  }

  // The addressee has no field, so its old name would otherwise be saved as a new institution.
  task follow_renaming {
    restart on @addressee

    name = @addressee?.details.name else return
    if @draft.to.text() != name { @draft.to.set(name) }
  }

  <title>"Write a letter"</title>
  <hgroup class="screen-only">
    <BackToCollection book={@book}/>
    <h1>"Write to {@addressee?.details.name else "an institution"}"</h1>
    <p>"Copy or print the letter, send it, and then log it so that nobody writes twice."</p>
  </hgroup>
  <div class="with-aside screen-only">
    <form
      class="card"
      edits={edit @draft}
      key={to else 0}
      on.submit={
        await Server.letters.log(id, form)
        toasts.show("The letter is in the book.", kind: :success)
        router.push("/collections/{id}")
      }
    >
      if @addressee is none {
        <InstitutionField label="To" names={@book.names} name={edit @draft.to}/>
      }
      <Field label="Date on the letter" type="date" value={edit @draft.dated} required/>
      <LetterAndButtons text={edit @draft.text}/>
    </form>
    if @recipient is some(known) { <AddressCard institution={known}/> }
  </div>
  <PrintedLetter
    dated={@draft.dated.value()}
    to={@draft.to.text()}
    address={@recipient?.details.address else ""}
    text={@draft.text.text()}
  />
}
