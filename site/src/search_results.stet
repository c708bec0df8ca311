// What a search on Collections has found.
import calls { CallError }
import locale
import ../../src/notes
import ../../src/search { Found, Hit, Mark, Place }
import ./request_items { event_heading }

pub view SearchResults(typed: Text, is_officer: Bool) {
  if is_officer { <WithNotes typed={typed}/> } else { <WithoutNotes typed={typed}/> }
}

view WithNotes(typed: Text) {
  live answer = Server.notes.find(typed)

  <Results answer={@answer} failure={@answer.failure}/>
}

view WithoutNotes(typed: Text) {
  live answer = Server.search.find(typed)

  <Results answer={@answer} failure={@answer.failure}/>
}

view Results(answer: Found?, failure: CallError?) {
  // The count may include notes, so it's left out of a printout with them.
  <p class="muted screen-only" role="status">
    if answer is some(found) { {summary(found)} } else { {failure?.message else "Searching…"} }
  </p>
  <ol class="results">
    for hit in answer?.hits else [] key (hit.collection, hit.place) { <HitItem hit={hit}/> }
  </ol>
}

fn summary(found: Found) -> Text {
  if found.count == 0 { return "Nothing in the book matches." }
  if found.count == 1 { return "1 entry matches." }
  rest = if found.count > found.hits.size { " These are the first {found.hits.size}." } else { "" }
  "{found.count.with_commas()} entries match.{rest}"
}

view HitItem(hit: Hit) {
  <li class="card stack" class.screen-only={hit.place is :note(_)}>
    <div class="row">
      <h2>
        <a href="/collections/{hit.collection}?tab={tab_for(hit.place)}">
          "{hit.title}: {what_it_is(hit)}"
        </a>
      </h2>
      if hit.mark is some(mark) {
        <span class="badge" class.danger={mark is :set_aside}>{label_for(mark)}</span>
      }
      if hit.dated is some(day) { <span class="end muted">{locale.date(day)}</span> }
    </div>
    <p class="prose">{hit.excerpt.before}<mark>{hit.excerpt.matched}</mark>{hit.excerpt.after}</p>
  </li>
}

table tab_for(place: Place) -> Str {
  :old_record => "trail"
  :note(_)    => "notes"
  else        => "correspondence"
}

table label_for(mark: Mark) -> Str {
  :set_aside      => "Set aside"
  :struck         => "Struck out"
  :request_struck => "Its request is struck out"
}

fn what_it_is(hit: Hit) -> Text {
  name = hit.institution else ""
  match hit.place {
    :old_record => "Old record"
    :letter(_) => "Letter to {name}"
    :reply(number) => "Reply no. {number}, from {name}"
    :request(number) => "Request no. {number}, to {name}"
    :event(request, _) => event_heading(hit.event else panic("an event has a kind"), name, request)
    :note(_) => "Cultural note"
  }
}
