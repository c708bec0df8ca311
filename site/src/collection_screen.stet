// One collection's page in the book.
import icons { Icon }
import ../../src/account
import ../../src/collections
import ./balance { Balance }
import ./home_screen { first_receipt }
import ./layout { Shell }

view CollectionScreen(id: Int) at "/collections/{id}" in Shell {
  live me = await Server.account.me()
  live book = await Server.collections.open(id)
  live trail = @book.trail()

  <title>{@book.origin.title}</title>
  <header>
    <hgroup><h1>{@book.origin.title}</h1><p>{first_receipt(@book.origin)}</p></hgroup>
    <div class="row actions">
      if @me.is_officer {
        <a class="button ghost" href="/collections/{id}/edit"><Icon name={icons.pencil}/>"Edit"</a>
      }
    </div>
  </header>
  if not @book.origin.source.is_blank() { <p class="source prose">{@book.origin.source}</p> }
  <Balance totals={@trail.totals()} total_label="In the old record"/>
}
