// The record of renamings, as a collection's Correspondence and an institution's dialog show it.
import ../../share/book { LoggedRenaming }
import ./wording { signed }

pub view Renamings(renamings: List<LoggedRenaming>) {
  if not renamings.is_empty() {
    <section class="stack renamings" aria-label="Renamings">
      <h3>"Renamings"</h3>
      <ol>
        for it in renamings {
          <li>"“{it.from}” was renamed “{it.to}” {signed(it.made)}."</li>
        }
      </ol>
    </section>
  }
}
