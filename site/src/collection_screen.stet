// One collection's page in the book.
import icons { Icon }
import widgets/tabs
import ../../share/book { Book }
import ../../share/refusals { what_is_wrong }
import ../../share/trail { Trail }
import ../../src/account
import ../../src/collections
import ../../src/holdings { Holding }
import ../../src/leads { Lead }
import ./accounts_table { AccountsTable }
import ./balance { Balance }
import ./correspondence { Correspondence }
import ./cultural_notes { CulturalNotes }
import ./holdings_table { HoldingsTable }
import ./layout { Shell }
import ./leads_table { LeadsTable }
import ./trail_drawing { TrailDrawing }
import ./wording { first_receipt }

table Tab        | label: Str {
  trail          | "Trail"
  correspondence | "Correspondence"
  notes          | "Cultural notes"
}

view CollectionScreen(id: Int, edit tab: Tab = :trail) at "/collections/{id}" in Shell {
  live me = await Server.account.me()
  live book = await Server.collections.open(id)
  live to_write = await Server.leads.in_collection(id)
  live to_bring = await Server.holdings.in_collection(id)
  live trail = @book.trail()
  live offered = Tab.all.filter(it => @me.is_officer or it is not :notes)
  live open_tab = if @offered.has(@tab) { @tab } else { Tab.trail }

  <title>{@book.origin.title}</title>
  <header>
    <hgroup><h1>{@book.origin.title}</h1><p>{first_receipt(@book.origin)}</p></hgroup>
    <div class="row actions">
      if @me.is_officer {
        <a class="button ghost" href="/collections/{id}/edit"><Icon name={icons.pencil}/>"Edit"</a>
      }
      <a class="button" href="/collections/{id}/letter">
        <Icon name={icons.send}/>"Write a letter"
      </a>
      <a class="button primary" href="/collections/{id}/reply">
        <Icon name={icons.mail_open}/>"Log a reply"
      </a>
    </div>
  </header>
  if not @book.origin.source.is_blank() { <p class="source prose">{@book.origin.source}</p> }
  <Balance totals={@trail.totals()} total_label="In the old record"/>
  <tabs.Tabs
    id="parts"
    aria-label="Parts of the book"
    items={@offered}
    selected={@open_tab}
    on.select={@tab = value}
  >
    view label(it) { {it.label} }
  </tabs.Tabs>
  <tabs.Panel id="parts" class="stack parts">
    match @open_tab {
      :trail => {
        <SetAside book={@book} on.open={@tab = :correspondence}/>
        <TrailAndLists
          book={@book}
          trail={@trail}
          to_write={@to_write}
          to_bring={@to_bring}
          is_officer={@me.is_officer}
        />
      }
      :correspondence => <Correspondence
        book={@book}
        to_bring={@to_bring}
        is_officer={@me.is_officer}
      />
      :notes => <CulturalNotes id={id}/>
    }
  </tabs.Panel>
}

view TrailAndLists(
  book: Book,
  trail: Trail,
  to_write: List<Lead>,
  to_bring: List<Holding>,
  is_officer: Bool,
) {
  <TrailDrawing book={book} trail={trail}/>
  <section class="stack">
    <h2>"Write next"</h2>
    if to_write.is_empty() {
      <p class="alert success">"Every item in this collection is accounted for."</p>
    } else {
      <LeadsTable found={to_write}/>
    }
  </section>
  <section class="stack">
    <h2>"Bring home"</h2>
    <HoldingsTable found={to_bring} is_officer={is_officer}/>
  </section>
  <section class="stack">
    <h2>"Accounts"</h2>
    <AccountsTable book={book} trail={trail}/>
  </section>
}

// The replies whose figures aren't in the trail, and whether each would fit by now.
view SetAside(book: Book, on.open) {
  for reply in book.replies if reply.standing is :set_aside {
    statement = reply.entry.statement(reply.number) else continue
    refusal = book.refusal_with(reply.number, statement)
    <div class="alert row" class.danger={refusal is not none}>
      <p class="set-aside">
        <strong>"Reply no. {reply.number} is set aside. "</strong>
        if refusal is some(found) {
          {what_is_wrong(found, book.names)}
        } else {
          "Enough items are now known to have reached {book.names.of(statement.institution)}."
        }
      </p>
      <button class="small end" aria-label="Read no. {reply.number}" on.click={on.open()}>
        "Read it"
      </button>
    </div>
  }
}
