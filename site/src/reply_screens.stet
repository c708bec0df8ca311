// The screens where a researcher logs a reply, and corrects one.
import editing { Draft }
import router
import widgets/toasts
import ../../share/book { Book, LoggedReply }
import ../../share/reply_form { ReplyForm }
import ../../src/collections
import ../../src/replies
import ./layout { BackToCollection, Shell }
import ./reply_draft { reply_trial }
import ./reply_fields { ReplyFields }
import ./tally { Tally }

view LogReply(id: Int, from: Int? = none) at "/collections/{id}/reply" in Shell {
  live book = await Server.collections.open(id)
  var draft = Draft<ReplyForm>.blank().preset((edit new) => {
    if @book.names.by_id.get(from else 0) is some(name) { new.from.set(name) }
    new.figures.switch(true)
  })

  live next_number = @book.replies.size + 1
  live trial = reply_trial(@book, @next_number, @draft)

  <title>"Log a reply"</title>
  <hgroup><BackToCollection book={@book}/><h1>"Log a reply"</h1></hgroup>
  <div class="with-aside">
    <form
      class="card"
      edits={edit @draft}
      key={id}
      on.submit={
        number = await Server.replies.log(id, form)
        toasts.show("The reply is in the book, as no. {number}.", kind: :success)
        router.push("/collections/{id}")
      }
    >
      <ReplyFields draft={edit @draft} names={@book.names}/>
      if @trial.refusal is not none {
        <label>
          <input type="checkbox" name="is_set_aside" aria-label="Set it aside"/>
          "Set it aside"
          <small>
            "If the letter really claims more than was received, or doesn't fit with a handover, the book keeps it and flags it, but doesn't count it."
          </small>
        </label>
      }
      <footer>
        <button class="primary">"Log the reply"</button>
        <button type="button" on.click={router.push("/collections/{id}")}>"Cancel"</button>
      </footer>
    </form>
    <Tally book={@book} number={@next_number} trial={@trial}/>
  </div>
}

view CorrectReply(id: Int, number: Int) at "/collections/{id}/replies/{number}" in Shell {
  live book = await Server.collections.open(id)

  <title>"Correct a reply"</title>
  <hgroup>
    <BackToCollection book={@book}/>
    <h1>"Correct reply no. {number}"</h1>
    <p>
      "This is for a slip in logging it. If the institution has written again, log a new reply."
    </p>
  </hgroup>
  match @book.replies.first_where(it => it.number == number) {
    some(reply) if reply.may_change => <CorrectionForm book={@book} reply={reply}/>
    some(reply) => <p class="alert">"Only {reply.logged.name} or the officer can correct this."</p>
    none => <p class="alert">"That reply isn't in the book."</p>
  }
}

view CorrectionForm(book: Book, reply: LoggedReply) {
  var draft = Draft.of(ReplyForm.of(reply.entry, book.names))
  live trial = reply_trial(book, reply.number, @draft)

  fn go_back() { router.push("/collections/{book.id}?tab=correspondence") }

  <div class="with-aside">
    <form
      class="card"
      edits={edit @draft}
      key={reply.number}
      on.submit={
        await Server.replies.correct(book.id, reply.number, form)
        go_back()
      }
    >
      <ReplyFields draft={edit @draft} names={book.names}/>
      <footer>
        <button class="primary">"Save"</button>
        <button type="button" on.click={go_back()}>"Cancel"</button>
      </footer>
    </form>
    <Tally
      book={book}
      number={reply.number}
      trial={@trial}
      is_set_aside={reply.standing is :set_aside}
    />
  </div>
}
