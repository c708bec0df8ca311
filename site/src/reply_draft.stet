// Reads a reply while it's being typed, and tries it against the book.
import editing { Draft }
import ../../share/book { Book }
import ../../share/directory { NameIndex }
import ../../share/reply_form { ReplyForm }
import ../../share/trail { Figures, Statement, Transfer }

// What the draft would say as reply `number`, and why the collection wouldn't then add up.
pub helper reply_trial(book: Book, number: Int, draft: Draft<ReplyForm>) {
  live index = NameIndex(book.names)
  pub live has_figures = draft.figures.is_on()
  pub live statement = typed_statement(draft, number, @index)
  pub live refusal = book.refusal_with(number, @statement)
}

// Stands for any institution that isn't in the book yet, since ids start at 1.
const unknown_writer = 0
const unknown_receiver = -1

// Reads what has been typed so far as reply `number`, taking a blank figure for 0.
fn typed_statement(draft: Draft<ReplyForm>, number: Int, index: NameIndex) -> Statement? {
  if not draft.figures.is_on() { return none }
  transfers = draft.figures.transfers.filter_map(it => Transfer {
    to: index.find(it.to.text()) else unknown_receiver,
    count: try it.count.value(),
  })

  Statement {
    reply: number,
    institution: index.find(try draft.from.value()) else unknown_writer,
    dated: try draft.dated.value(),
    figures: Figures {
      held: draft.figures.held.value() else 0,
      returned: draft.figures.returned.value() else 0,
      transfers,
    },
  }
}
