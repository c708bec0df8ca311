// The first screen, which shows how far each collection has been traced.
import icons { Icon }
import ../../share/plain_text { plain }
import ../../share/trail { Totals }
import ../../src/account
import ../../src/collections { Summary }
import ../../src/leads { Lead }
import ./balance { Balance, Bar }
import ./layout { Shell }
import ./search_results { SearchResults }
import ./wording { first_receipt }

view HomeScreen() at "/" in Shell {
  live me = await Server.account.me()
  live summaries = await Server.collections.list()
  live all_leads = await Server.leads.in_all()
  live overall = Totals {
    held: @summaries.sum(it => it.totals.held),
    returned: @summaries.sum(it => it.totals.returned),
    unexplained: @summaries.sum(it => it.totals.unexplained),
  }

  // This may quote a cultural note, so it's kept out of the address, which a browser remembers.
  var typed = ""

  <title>"Collections"</title>
  <header>
    <hgroup>
      <h1>"Collections"</h1>
      <p>"Belongings known from old records, and how far they have been traced."</p>
    </hgroup>
    if @me.is_officer {
      <a class="button primary" href="/collections/new">
        <Icon name={icons.plus}/>"Enter a collection"
      </a>
    }
  </header>

  <input
    type="search"
    class="book-search screen-only"
    aria-label="Search the book"
    placeholder="Search the book for a phrase or a number"
    autocomplete="off"
    spellcheck="false"
    data-never-store=""
    value={edit @typed}
  />
  if not plain(@typed).is_blank() {
    <SearchResults typed={@typed} is_officer={@me.is_officer}/>
  } else if @summaries.is_empty() {
    <p class="empty">
      if @me.is_officer {
        "The book is empty. Begin with a collection that you know from old records."
      } else {
        "The book is empty until the preservation officer enters a collection."
      }
    </p>
  } else {
    <Balance totals={@overall} total_label="In all collections"/>
    <ul class="collections">
      // Those that are finished go last.
      for summary in @summaries.sorted_by(it => it.totals.unexplained == 0) {
        <CollectionCard
          summary={summary}
          to_write={@all_leads.filter(it => it.collection == summary.id)}
        />
      }
    </ul>
  }
}

view CollectionCard(summary: Summary, to_write: List<Lead>) {
  live waiting = to_write.count(lead => lead.progress is :waiting(_))
  live due = to_write.size - @waiting
  live totals = summary.totals

  <li class="card stack">
    <hgroup>
      <h2><a href="/collections/{summary.id}">{summary.origin.title}</a></h2>
      <p>{first_receipt(summary.origin)}</p>
    </hgroup>
    <Bar totals={@totals}/>
    <p class="legend">
      <span class="returned">"{@totals.returned.with_commas()} returned"</span>
      <span class="held">"{@totals.held.with_commas()} held"</span>
      <span class="unexplained">"{@totals.unexplained.with_commas()} unexplained"</span>
    </p>
    <p class="row">
      if summary.overdue_requests > 0 {
        <span class="badge danger">
          "{summary.overdue_requests.with_noun("request", "requests")} overdue"
        </span>
      }
      if @due > 0 {
        <span class="badge warning">"{@due.with_noun("letter", "letters")} to write"</span>
      }
      if @waiting > 0 {
        <span class="badge">"Waiting for {@waiting.with_noun("reply", "replies")}"</span>
      }
      if @totals.unexplained == 0 {
        <span class="badge success">"Every item accounted for"</span>
      }
      if @totals.returned == summary.origin.count {
        <span class="badge success">"Every item home"</span>
      }
    </p>
  </li>
}
