// One collection's page in the book.
import icons { Icon }
import widgets/tabs
import ../../src/account
import ../../src/collections
import ./accounts_table { AccountsTable }
import ./balance { Balance }
import ./correspondence { Correspondence }
import ./home_screen { first_receipt }
import ./layout { Shell }
import ./trail_drawing { TrailDrawing }

table Tab        | label: Str {
  trail          | "Trail"
  correspondence | "Correspondence"
}

view CollectionScreen(id: Int, edit tab: Tab = :trail) at "/collections/{id}" in Shell {
  live me = await Server.account.me()
  live book = await Server.collections.open(id)
  live trail = @book.trail()

  <title>{@book.origin.title}</title>
  <header>
    <hgroup><h1>{@book.origin.title}</h1><p>{first_receipt(@book.origin)}</p></hgroup>
    <div class="row actions">
      if @me.is_officer {
        <a class="button ghost" href="/collections/{id}/edit"><Icon name={icons.pencil}/>"Edit"</a>
      }
      <a class="button primary" href="/collections/{id}/reply">
        <Icon name={icons.mail_open}/>"Log a reply"
      </a>
    </div>
  </header>
  if not @book.origin.source.is_blank() { <p class="source prose">{@book.origin.source}</p> }
  <Balance totals={@trail.totals()} total_label="In the old record"/>
  <tabs.Tabs
    id="parts"
    aria-label="Parts of the book"
    items={Tab.all}
    selected={@tab}
    on.select={@tab = value}
  >
    view label(it) { {it.label} }
  </tabs.Tabs>
  <tabs.Panel id="parts" class="stack parts">
    match @tab {
      :trail => {
        <TrailDrawing book={@book} trail={@trail}/>
        <AccountsTable book={@book} trail={@trail}/>
      }
      :correspondence => <Correspondence book={@book}/>
    }
  </tabs.Panel>
}
