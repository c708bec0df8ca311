// Bring home: the institutions with items held or outstanding, over all the collections.
import ../../src/account
import ../../src/holdings
import ./holdings_table { HoldingsTable }
import ./layout { Shell }

view HoldingsScreen() at "/bring-home" in Shell {
  live me = await Server.account.me()
  live found = await Server.holdings.in_all()

  <title>"Bring home"</title>
  <hgroup>
    <h1>"Bring home"</h1>
    <p>
      "Every institution with items held or outstanding. Those with an overdue request come first."
    </p>
  </hgroup>
  <HoldingsTable found={@found} is_officer={@me.is_officer} shows_collections/>
}
