// A collection's letters, replies and requests, newest first, and the renamings that bear on them.
import calls
import icons { Icon }
import locale
import time
import ../../share/book { Book, LoggedEvent, LoggedLetter, LoggedReply, LoggedRequest }
import ../../share/reply { Standing }
import ../../src/holdings { Holding }
import ../../src/letters
import ../../src/replies
import ./renamings { Renamings }
import ./reply_item { ReplyItem, can_be_selected }
import ./request_items { EventItem, RequestItem }
import ./wording { signed }

type Paper =
  | letter(LoggedLetter)
  | reply(LoggedReply)
  | request(LoggedRequest)
  | event(request: Int, entry: LoggedEvent)

table Paper.when(self) -> (time.Date, Moment) {
  :letter(it)   => (it.dated, it.logged.at)
  :reply(it)    => (it.entry.dated, it.logged.at)
  :request(it)  => (it.asking.dated, it.logged.at)
  :event(_, it) => (it.event.dated, it.logged.at)
}

table Paper.id(self) -> Text {
  :letter(it)         => "letter {it.number}"
  :reply(it)          => "reply {it.number}"
  :request(it)        => "request {it.number}"
  :event(request, it) => "event {request} {it.number}"
}

pub view Correspondence(book: Book, to_bring: List<Holding>, is_officer: Bool) {
  live papers = book.letters.map(it => Paper.letter(it))
    + book.replies.map(it => Paper.reply(it))
    + book.requests.map(it => Paper.request(it))
    + book.requests.flat_map(it => it.events.map(entry => Paper.event(it.number, entry)))

  // Bring home lists every open request, so the two can't disagree on which are overdue.
  live overdue =
    Set.of(to_bring.flat_map(it => it.requests).filter(it => it.is_overdue).map(it => it.number))
  var selected = Set<Int>()

  <Renamings renamings={book.renamings}/>
  if @papers.is_empty() { <p class="empty">"Nothing has been logged yet."</p> }
  if book.replies.any(can_be_selected) { <Selection book={book} numbers={edit @selected}/> }
  <ol class="correspondence">
    for paper in @papers.sorted_by(it => it.when()).reversed() key paper.id() {
      match paper {
        :letter(letter) => <LetterItem book={book} letter={letter}/>
        :request(request) => <RequestItem
          book={book}
          request={request}
          is_overdue={@overdue.has(request.number)}
          is_officer={is_officer}
        />
        :event(number, entry) => <EventItem
          book={book}
          request={book.requests[number - 1]}
          entry={entry}
          is_officer={is_officer}
        />
        :reply(reply) => <ReplyItem
          book={book}
          reply={reply}
          is_selected={@selected.has(reply.number)}
          on.select={
            if value { @selected.add(reply.number) } else { @selected.swap_remove(reply.number) }
          }
        />
      }
    }
  </ol>
}

// Counts the selected replies in one step, or sets them aside.
view Selection(book: Book, edit numbers: Set<Int>) {
  live chosen = book.replies.filter(it => @numbers.has(it.number) and can_be_selected(it))
  live decision = calls.deciding_on(@chosen.map(it => it.version()))

  fn make_all(standing: Standing) {
    await Server.replies.set_standings(book.id, @decision.seen, standing)
    @numbers = Set()
  }

  <div class="card row actions selection" class.in-use={not @chosen.is_empty()}>
    <p class="muted" role="status">
      if @chosen.is_empty() {
        "Select replies that only add up together, such as a loan and its return."
      } else {
        "{@chosen.size.with_noun("reply", "replies")} selected"
      }
    </p>
    <div class="row end">
      <button
        disabled={@chosen.all(it => it.standing is :stands)}
        on.click={await make_all(:stands)}
      >
        "Count selected"
      </button>
      <button
        disabled={@chosen.all(it => it.standing is :set_aside)}
        on.click={await make_all(:set_aside)}
      >
        "Set aside selected"
      </button>
    </div>
  </div>
}

view LetterItem(book: Book, letter: LoggedLetter) {
  live verb = if letter.is_struck { "Restore" } else { "Strike out" }

  <li class="card stack outgoing" class.struck={letter.is_struck}>
    <div class="row">
      <Icon name={icons.send}/>
      <h3>"Letter to {book.names.of(letter.institution)}"</h3>
      if letter.is_struck { <span class="badge">"Struck out"</span> }
      <span class="end muted">{locale.date(letter.dated)}</span>
    </div>
    <details><summary>"Read the letter"</summary><p class="prose">{letter.text}</p></details>
    <div class="row">
      <small class="muted">"Logged {signed(letter.logged)}"</small>
      if letter.may_change {
        <button
          class="ghost small end actions"
          aria-label="{@verb} letter {letter.number}"
          on.click={await Server.letters.set_struck(book.id, letter.number, not letter.is_struck)}
        >
          {@verb}
        </button>
      }
    </div>
  </li>
}
