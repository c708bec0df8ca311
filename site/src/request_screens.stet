// The screens where an officer makes a request, and records what comes of it.
import calls
import editing { Draft }
import locale
import router
import widgets/toasts
import ../../share/book { Book, LetterText, LoggedRequest }
import ../../share/request { Asking }
import ../../share/trail { PositiveCount }
import ../../src/account
import ../../src/collections
import ../../src/holdings
import ../../src/institutions { ListedInstitution }
import ../../src/requests
import ./layout { BackToCollection, Field, LongField, OfficersOnly, today }
import ./letter_parts { AddressCard, LetterAndButtons, PrintedLetter }
import ./letter_text { draft_request }
import ./wording { items, progress_so_far }

view MakeRequest(id: Int, to: Int) at "/collections/{id}/ask/{to}" in OfficersOnly {
  live me = await Server.account.me()
  live book = await Server.collections.open(id)
  live listed = await Server.institutions.list()
  live found = await Server.holdings.in_collection(id)
  live addressee = @listed.first_where(it => it.id == to)
  live holding = @found.first_where(it => it.institution == to)

  // The form stays, with what's typed in it, if someone else asks for the items meanwhile.
  var suggested = PositiveCount.of(@holding?.not_asked_for else 0)

  <title>"Ask for items back"</title>
  <hgroup class="screen-only">
    <BackToCollection book={@book}/>
    <h1>"Ask {@addressee?.details.name else "an institution"} for items back"</h1>
    if @holding is some(it) {
      <p>
        "It holds {items(it.held)}, with {it.outstanding.with_commas()} outstanding and {it.not_asked_for.with_commas()} not yet asked for."
      </p>
    }
  </hgroup>
  if @addressee is some(known) and @suggested is some(count) {
    <RequestForm book={@book} to={known} suggested={count} signer={@me.name}/>
  } else {
    <p class="alert">"There's nothing left to ask for there."</p>
  }
}

view RequestForm(book: Book, to: ListedInstitution, suggested: PositiveCount, signer: Text) {
  var opened_on = today()

  // The letter may have been printed by the time that these change, and has to be logged as it was.
  var title = book.origin.title
  var signed = signer
  var drafted_for = suggested
  var draft = Draft<Asking>.blank().preset((edit new) => {
    new.institution.set(to.id)
    new.count.set(suggested)
    new.dated.set(@opened_on)
    new.text.set(LetterText.of(draft_request(@title, suggested, @signed)) else return)
  })

  task follow_count {
    restart on @draft.count.value()

    count = @draft.count.value() else return
    is_edited = @draft.text.text() != draft_request(@title, @drafted_for, @signed)
    if is_edited or count == @drafted_for { return }
    @draft.text.set(LetterText.of(draft_request(@title, count, @signed)) else return)
    @drafted_for = count
  }

  <div class="with-aside screen-only">
    <form
      class="card"
      edits={edit @draft}
      key={to.id}
      on.submit={
        number = await Server.requests.make(book.id, form)
        toasts.show("The request is in the book, as no. {number}.", kind: :success)
        router.push("/collections/{book.id}")
      }
    >
      <div class="pair">
        <Field label="How many items" inputmode="numeric" value={edit @draft.count} required/>
        <Field label="Date on the letter" type="date" value={edit @draft.dated} required/>
      </div>
      if @draft.count.value() is some(count) and count != @drafted_for {
        <p class="alert warning" role="status">
          "You've edited the letter, so check that it asks for {items(count)}."
        </p>
      }
      <LetterAndButtons text={edit @draft.text}/>
    </form>
    <AddressCard institution={to}/>
  </div>
  <PrintedLetter
    dated={@draft.dated.value()}
    to={to.details.name}
    address={to.details.address}
    text={@draft.text.text()}
  />
}

table Entered | heading: Str {
  outcome     | "Record an outcome"
  handover    | "Record a handover"
}

view RecordEvent(
  id: Int,
  number: Int,
  what: Entered,
) at "/collections/{id}/requests/{number}/{what}" in OfficersOnly {
  live book = await Server.collections.open(id)
  live request = @book.requests.first_where(it => it.number == number)

  <title>{what.heading}</title>
  <hgroup>
    <BackToCollection book={@book}/>
    <h1>{what.heading}</h1>
    if @request is some(it) {
      <p>
        "Request no. {number} asked {@book.names.of(it.asking.institution)} for {items(it.asking.count)} "
        "on {locale.date(it.asking.dated)}. {progress_so_far(it.status)}"
      </p>
    }
  </hgroup>
  if @request is some(it) {
    <EventForm id={id} request={it} what={what}/>
  } else {
    <p class="alert">"That request isn't in the book."</p>
  }
}

view EventForm(id: Int, request: LoggedRequest, what: Entered) {
  live decision = calls.deciding_on(request.version())

  if request.status.stage is not :open {
    <p class="alert form-card">"This request is no longer open."</p>
  }
  <form
    class="card form-card"
    on.submit={
      match what {
        :outcome => await Server.requests.record_outcome(id, @decision.seen, form)
        :handover => await Server.requests.record_handover(id, @decision.seen, form)
      }
      toasts.show("The {what.name} is in the book.", kind: :success)
      router.push("/collections/{id}")
    }
  >
    <div class="pair">
      if what is :handover {
        <Field label="Items handed over" name="count" inputmode="numeric" required/>
      } else {
        <div>
          <label>
            "Outcome"
            <select name="outcome" aria-label="Outcome" required>
              <option value="">"Choose one"</option>
              <option value="agreed">"They agreed"</option>
              <option value="declined">"They declined"</option>
              <option value="withdrawn">"We withdrew it"</option>
            </select>
          </label>
        </div>
      }
      // Today is no safe default: dated after the reply that reported it, a handover counts twice.
      <Field
        label="Date"
        hint={if what is :handover { "The day the items were handed over." } else { "" }}
        name="dated"
        type="date"
        required
      />
    </div>
    <LongField label="Words, if any" hint="Every researcher can read this." name="words" rows="3"/>
    <footer>
      <button class="primary">"Record it"</button>
      <button type="button" on.click={router.push("/collections/{id}")}>"Cancel"</button>
    </footer>
  </form>
}
