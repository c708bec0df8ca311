// A request, an outcome or a handover in the correspondence.
import icons { Icon }
import locale
import widgets/dialog
import ../../share/book { Book, LoggedEvent, LoggedRequest, Signature }
import ../../share/request { EventKind }
import ../../src/requests
import ./wording { items, progress_so_far, signed }

pub view RequestItem(book: Book, request: LoggedRequest, is_overdue: Bool, is_officer: Bool) {
  live asking = request.asking

  fn strike() {
    if await confirm_striking("request no. {request.number}") {
      await Server.requests.strike(book.id, request.number)
    }
  }

  <li class="card stack outgoing" class.struck={request.struck is not none}>
    <div class="row">
      <Icon name={icons.send}/>
      <h3>"Request no. {request.number}, to {book.names.of(@asking.institution)}"</h3>
      match request.status.stage {
        :open => <span class="badge primary">"Open"</span>
        :declined => <span class="badge">"Declined"</span>
        :withdrawn => <span class="badge">"Withdrawn"</span>
        :handed_over => <span class="badge success">"All handed over"</span>
        :struck => <span class="badge">"Struck out"</span>
      }
      if is_overdue { <span class="badge danger">"Overdue"</span> }
      <span class="end muted">{locale.date(@asking.dated)}</span>
    </div>
    <p class="prose">"Asks for {items(@asking.count)}. {progress_so_far(request.status)}"</p>
    <details><summary>"Read the letter"</summary><p class="prose">{@asking.text}</p></details>
    <div class="row">
      <Signatures logged={request.logged} struck={request.struck}/>
      if is_officer and request.struck is none {
        <div class="row end actions">
          if request.status.stage is :open {
            <RecordLinks id={book.id} title={book.origin.title} number={request.number}/>
          }
          if request.status.handed_over == 0 {
            <button
              class="ghost small"
              aria-label="Strike out request no. {request.number}"
              on.click={await strike()}
            >
              "Strike out"
            </button>
          }
        </div>
      }
    </div>
  </li>
}

// What an officer can do with an open request.
pub view RecordLinks(id: Int, title: Str, number: Int) {
  <span class="row actions">
    <a
      class="button small"
      href="/collections/{id}/requests/{number}/handover"
      aria-label="Record handover on request no. {number} about {title}"
    >
      "Record handover"
    </a>
    <a
      class="button ghost small"
      href="/collections/{id}/requests/{number}/outcome"
      aria-label="Record outcome of request no. {number} about {title}"
    >
      "Record outcome"
    </a>
  </span>
}

table noun_for(kind: EventKind) -> Text {
  :outcome(:agreed)    => "agreement"
  :outcome(:declined)  => "refusal"
  :outcome(:withdrawn) => "withdrawal"
  :handover(count)     => "handover of {items(count)}"
}

pub fn event_heading(kind: EventKind, name: Str, number: Int) -> Text {
  match kind {
    :outcome(:agreed) => "{name} agreed to request no. {number}"
    :outcome(:declined) => "{name} declined request no. {number}"
    :outcome(:withdrawn) => "Request no. {number}, to {name}, was withdrawn"
    :handover(count) => "{name} handed over {items(count)}, on request no. {number}"
  }
}

pub view EventItem(book: Book, request: LoggedRequest, entry: LoggedEvent, is_officer: Bool) {
  live kind = entry.event.kind
  live what =
    "the {noun_for(@kind)} on {locale.date(entry.event.dated)} (request no. {request.number})"

  fn strike() {
    if await confirm_striking(@what) {
      await Server.requests.strike_event(book.id, request.number, entry.number)
    }
  }

  <li class="card stack" class.struck={entry.struck is not none}>
    <div class="row">
      <Icon name={if @kind is :handover(_) { icons.house } else { icons.reply }}/>
      <h3>{event_heading(@kind, book.names.of(request.asking.institution), request.number)}</h3>
      if entry.struck is not none {
        <span class="badge">"Struck out"</span>
      } else if request.struck is not none {
        <span class="badge">"Its request is struck out"</span>
      }
      <span class="end muted">{locale.date(entry.event.dated)}</span>
    </div>
    if not entry.event.words.is_blank() { <p class="prose">{entry.event.words}</p> }
    <div class="row">
      <Signatures logged={entry.logged} struck={entry.struck}/>
      if is_officer and entry.struck is none {
        <button
          class="ghost small end actions"
          aria-label="Strike out {@what}"
          on.click={await strike()}
        >
          "Strike out"
        </button>
      }
    </div>
  </li>
}

view Signatures(logged: Signature, struck: Signature?) {
  <small class="muted">
    "Entered {signed(logged)}"
    if struck is some(signature) { ", and struck out {signed(signature)}" }
  </small>
}

fn confirm_striking(what: Text) -> Bool {
  await dialog.confirm(
    "Strike out {what}?",
    detail: "It stays in the book, and counts for nothing. This can't be undone.",
    accept: "Strike it out",
    is_destructive: true,
  )
}
