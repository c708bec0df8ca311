// A collection's letters and replies, with the newest first.
import icons { Icon }
import locale
import time
import ../../share/book { Book, LoggedLetter, LoggedReply }
import ../../src/letters
import ./reply_item { ReplyItem }
import ./wording { signed }

type Paper = letter(LoggedLetter) | reply(LoggedReply)

table Paper.when(self) -> (time.Date, Moment) {
  :letter(it) => (it.dated, it.logged.at)
  :reply(it)  => (it.entry.dated, it.logged.at)
}

table Paper.id(self) -> Text {
  :letter(it) => "letter {it.number}"
  :reply(it)  => "reply {it.number}"
}

pub view Correspondence(book: Book) {
  live papers = book.letters.map(it => Paper.letter(it)) + book.replies.map(it => Paper.reply(it))

  if @papers.is_empty() { <p class="empty">"Nothing has been logged yet."</p> }
  <ol class="correspondence">
    for paper in @papers.sorted_by(it => it.when()).reversed() key paper.id() {
      match paper {
        :letter(letter) => <LetterItem book={book} letter={letter}/>
        :reply(reply) => <ReplyItem book={book} reply={reply}/>
      }
    }
  </ol>
}

view LetterItem(book: Book, letter: LoggedLetter) {
  live verb = if letter.is_struck { "Restore" } else { "Strike out" }

  <li class="card stack outgoing" class.struck={letter.is_struck}>
    <div class="row">
      <Icon name={icons.send}/>
      <h3>"Letter to {book.names.of(letter.institution)}"</h3>
      if letter.is_struck { <span class="badge">"Struck out"</span> }
      <span class="end muted">{locale.date(letter.dated)}</span>
    </div>
    <details><summary>"Read the letter"</summary><p class="prose">{letter.text}</p></details>
    <div class="row">
      <small class="muted">"Logged {signed(letter.logged)}"</small>
      if letter.may_change {
        <button
          class="ghost small end actions"
          aria-label="{@verb} letter {letter.number}"
          on.click={await Server.letters.set_struck(book.id, letter.number, not letter.is_struck)}
        >
          {@verb}
        </button>
      }
    </div>
  </li>
}
