// One reply in the correspondence, with its buttons and its earlier versions.
import calls
import icons { Icon }
import locale
import ../../share/book { Book, EarlierVersion, LoggedReply }
import ../../share/directory { Names }
import ../../share/reply { Entry, Standing }
import ../../src/replies
import ./wording { passed_to, signed }

pub fn can_be_selected(reply: LoggedReply) -> Bool {
  reply.may_change and reply.standing is not :struck and reply.entry.figures is not none
}

pub view ReplyItem(book: Book, reply: LoggedReply, is_selected: Bool, on.select: Bool) {
  <li class="card stack" class.struck={reply.standing is :struck}>
    <div class="row">
      if can_be_selected(reply) {
        <input
          type="checkbox"
          class="actions"
          aria-label="Select no. {reply.number}"
          checked={is_selected}
          on.change={on.select(checked)}
        />
      }
      <Icon name={icons.mail_open}/>
      <h3>"Reply no. {reply.number}, from {book.names.of(reply.entry.institution)}"</h3>
      match reply.standing {
        :stands => {}
        :set_aside => <span class="badge danger">"Set aside"</span>
        :struck => <span class="badge">"Struck out"</span>
      }
      <span class="end muted">{locale.date(reply.entry.dated)}</span>
    </div>
    <EntryText entry={reply.entry} names={book.names}/>
    <div class="row">
      <small class="muted">"Logged {signed(reply.logged)}"</small>
      if reply.may_change { <ReplyButtons id={book.id} reply={reply}/> }
    </div>
    if not reply.history.is_empty() { <History reply={reply} names={book.names}/> }
  </li>
}

// None of these asks first, since each can be undone.
view ReplyButtons(id: Int, reply: LoggedReply) {
  live decision = calls.deciding_on(reply.version())

  <div class="row end actions">
    if reply.standing is not :struck {
      <a
        class="button ghost small"
        href="/collections/{id}/replies/{reply.number}"
        aria-label="Correct no. {reply.number}"
      >
        "Correct"
      </a>
    }
    for standing in Standing.all if can_become(reply, standing) {
      verb = verb_for(reply.standing, standing)
      <button
        class="ghost small"
        aria-label="{verb} no. {reply.number}"
        on.click={await Server.replies.set_standing(id, @decision.seen, standing)}
      >
        {verb}
      </button>
    }
  </div>
}

fn can_become(reply: LoggedReply, standing: Standing) -> Bool {
  standing != reply.standing and (standing is not :set_aside or reply.entry.figures is not none)
}

table verb_for(from: Standing, to: Standing) -> Str {
  :struck | :stands    => "Restore"
  _       | :stands    => "Count"
  _       | :set_aside => "Set aside"
  _       | :struck    => "Strike out"
}

table past_tense(from: Standing, to: Standing) -> Str {
  :struck | :stands    => "Restored"
  _       | :stands    => "Counted"
  _       | :set_aside => "Set aside"
  _       | :struck    => "Struck out"
}

view History(reply: LoggedReply, names: Names) {
  <details class="history">
    <summary>{reply.history.size.with_noun("change", "changes")}</summary>
    for i, was in reply.history key i {
      next: read EarlierVersion? = reply.history.get(i + 1)
      if was.entry == (next?.entry else reply.entry) {
        <p>
          "{past_tense(was.standing, next?.standing else reply.standing)} {signed(was.replaced)}."
        </p>
      } else {
        <p>"Corrected {signed(was.replaced)}. Until then it read:"</p>
        <blockquote class="stack">
          <small>"From {names.of(was.entry.institution)}, {locale.date(was.entry.dated)}"</small>
          <EntryText entry={was.entry} names={names}/>
        </blockquote>
      }
    }
  </details>
}

view EntryText(entry: Entry, names: Names) {
  <p class="prose">{entry.gist}</p>
  if entry.figures is some(figures) {
    <p class="legend">
      <span class="held">"Holds {figures.held.with_commas()}"</span>
      if figures.returned > 0 {
        <span class="returned">"Returned {figures.returned.with_commas()}"</span>
      }
      for i, transfer in figures.transfers key i {
        <span class="passed">{passed_to(transfer, names)}</span>
      }
    </p>
  }
}
