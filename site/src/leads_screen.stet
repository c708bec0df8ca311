// Write next: the institutions to write to, over all the collections.
import ../../src/leads
import ./layout { Shell }
import ./leads_table { LeadsTable }

view LeadsScreen() at "/next" in Shell {
  live found = await Server.leads.in_all()

  <title>"Write next"</title>
  <hgroup>
    <h1>"Write next"</h1>
    <p>"Every institution that has items to explain. Those that are due a letter come first."</p>
  </hgroup>
  <LeadsTable found={@found} shows_collections/>
}
