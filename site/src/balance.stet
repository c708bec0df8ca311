// The three kinds that every item falls into, as figures and as a bar.
import ../../share/trail { Totals }

// `total_label` says what the three add up to.
pub view Balance(totals: Totals, total_label: Str) {
  live total = totals.returned + totals.held + totals.unexplained

  <div class="balance card">
    <dl>
      <div class="returned"><dt>"Returned"</dt><dd>{totals.returned.with_commas()}</dd></div>
      <div class="held"><dt>"Held"</dt><dd>{totals.held.with_commas()}</dd></div>
      <div class="unexplained">
        <dt>"Unexplained"</dt>
        <dd>{totals.unexplained.with_commas()}</dd>
      </div>
      <div class="total"><dt>{total_label}</dt><dd>{@total.with_commas()}</dd></div>
    </dl>
    <Bar totals={totals}/>
  </div>
}

// The figures are always written out beside this, so screen readers skip it.
pub view Bar(totals: Totals) {
  <div class="bar" aria-hidden="true">
    if totals.returned > 0 {
      <span class="returned" style.flex-grow="{totals.returned}"></span>
    }
    if totals.held > 0 { <span class="held" style.flex-grow="{totals.held}"></span> }
    if totals.unexplained > 0 {
      <span class="unexplained" style.flex-grow="{totals.unexplained}"></span>
    }
  </div>
}
