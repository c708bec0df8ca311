// The officer's forms, which enter a collection and correct one.
import calls
import editing { Draft }
import router
import widgets/dialog
import ../../share/book { Origin }
import ../../share/directory { Names }
import ../../src/collections
import ../../src/institutions
import ./institution_field { InstitutionField }
import ./layout { Field, LongField, OfficersOnly }

view NewCollection() at "/collections/new" in OfficersOnly {
  live names = await Server.institutions.names()
  var draft = Draft<Origin>.blank()

  <title>"Enter a collection"</title>
  <h1>"Enter a collection"</h1>
  <form
    class="card form-card"
    edits={edit @draft}
    key={0}
    on.submit={
      id = await Server.collections.add(form)
      router.push("/collections/{id}")
    }
  >
    <OriginFields draft={edit @draft} names={@names}/>
    <footer>
      <button class="primary">"Enter it in the book"</button>
      <button type="button" on.click={router.push("/")}>"Cancel"</button>
    </footer>
  </form>
}

view CorrectCollection(id: Int) at "/collections/{id}/edit" in OfficersOnly {
  live book = await Server.collections.open(id)
  live decision = calls.deciding_on(@book.origin)
  var draft = Draft.of(@book.origin)

  fn remove() {
    question = "Remove “{@book.origin.title}” from the book?"
    if await dialog.confirm(question, accept: "Remove", is_destructive: true) {
      await Server.collections.remove(id, @decision.seen)
      router.push("/")
    }
  }

  <title>"Correct a collection"</title>
  <h1>"Correct a collection"</h1>
  <form
    class="card form-card"
    edits={edit @draft}
    key={id}
    on.submit={
      await Server.collections.correct(id, form)
      router.push("/collections/{id}")
    }
  >
    <OriginFields draft={edit @draft} names={@book.names}/>
    <footer>
      <button class="primary">"Save"</button>
      <button type="button" on.click={router.push("/collections/{id}")}>"Cancel"</button>
    </footer>
  </form>
  if @book.letters.is_empty() and @book.replies.is_empty() {
    <p><button class="link danger" on.click={await remove()}>"Remove this collection"</button></p>
  }
}

view OriginFields(edit draft: Draft<Origin>, names: Names) {
  <Field label="Title" value={edit @draft.title} required/>
  <InstitutionField label="First received by" names={names} name={edit @draft.first_institution}/>
  <div class="pair">
    <Field label="Number of items" inputmode="numeric" value={edit @draft.count} required/>
    <Field label="Year, if known" inputmode="numeric" value={edit @draft.year}/>
  </div>
  <LongField
    label="The old record"
    hint="Where the count comes from, such as a ledger or a shipping list. Researchers can read this."
    value={edit @draft.source}
    rows="3"
  />
}
