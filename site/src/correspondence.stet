// A collection's correspondence, with the newest first.
import icons { Icon }
import locale
import ../../share/book { Book, LoggedReply, Signature }
import ../../share/directory { Names }
import ../../share/reply { Entry }

pub view Correspondence(book: Book) {
  live newest_first = book.replies.sorted_by(it => (it.entry.dated, it.logged.at)).reversed()

  if @newest_first.is_empty() { <p class="empty">"Nothing has been logged yet."</p> }
  <ol class="correspondence">
    for reply in @newest_first { <ReplyItem book={book} reply={reply}/> }
  </ol>
}

view ReplyItem(book: Book, reply: LoggedReply) {
  <li class="card stack" class.struck={reply.standing is :struck}>
    <div class="row">
      <Icon name={icons.mail_open}/>
      <h3>"Reply no. {reply.number}, from {book.names.of(reply.entry.institution)}"</h3>
      match reply.standing {
        :stands => {}
        :set_aside => <span class="badge danger">"Set aside"</span>
        :struck => <span class="badge">"Struck out"</span>
      }
      <span class="end muted">{locale.date(reply.entry.dated)}</span>
    </div>
    <EntryText entry={reply.entry} names={book.names}/>
    <small class="muted">"Logged {signed(reply.logged)}"</small>
  </li>
}

fn signed(signature: Signature) -> Text {
  "by {signature.name} on {locale.moment_date(signature.at)}"
}

view EntryText(entry: Entry, names: Names) {
  <p class="prose">{entry.gist}</p>
  if entry.figures is some(figures) {
    <p class="legend">
      <span class="held">"Holds {figures.held.with_commas()}"</span>
      if figures.returned > 0 {
        <span class="returned">"Returned {figures.returned.with_commas()}"</span>
      }
      for i, transfer in figures.transfers key i {
        <span class="passed">
          "Passed {transfer.count.with_commas()} to {names.of(transfer.to)}"
          if transfer.year is some(year) { " in {year}" }
        </span>
      }
    </p>
  }
}
