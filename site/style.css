@import "stet/look";

/* The build works out the page's colors from this one. */
@palette { color: #27566b; gray: warm }

:root {
  --font-heading: "Iowan Old Style", Charter, Georgia, "Liberation Serif", serif;
  --font-size: 0.9375rem;
  --radius: 0.5rem;
  --returned: light-dark(#3d7a52, #6fbb88);
  --held: light-dark(#35688a, #78b0d6);
  --passed: light-dark(#b5ab9c, #70685d);
  --unexplained: light-dark(#ac4a1a, #f0985f);
}

h1 { font-size: 2rem; overflow-wrap: anywhere }
h2 { font-size: 1.35rem }
h2, h3 { font-family: var(--font-heading) }
.brand { font-family: var(--font-heading); font-size: clamp(1rem, 4vw, 1.15rem); line-height: 1.1 }
.narrow-card { max-width: 32rem }
.form-card { max-width: 44rem }
.pair { display: grid; grid-template-columns: repeat(auto-fit, minmax(10rem, 1fr)); gap: 1rem }
.back { display: inline-flex; gap: 0.35rem; align-items: center; text-decoration: none }
.prose { max-width: 46rem; white-space: pre-wrap; overflow-wrap: anywhere }

.source {
  padding-inline-start: 1rem;
  border-inline-start: 3px solid var(--border);
  font: italic 1.05rem/1.5 var(--font-heading);
}

/* Between a phone and a desk, the bar has room for just its links' words. */

@media (48rem < width < 72rem) {
  .shell > header :is(.wide-only, nav svg) { display: none }
}

@media (48rem < width < 58rem) {
  .brand { display: none }
}

/* Each kind of item has one color throughout. The unexplained are hatched too. */

.returned { --kind: var(--returned) }
.held { --kind: var(--held) }
.unexplained { --kind: var(--unexplained) }
.passed { --kind: var(--passed) }
.shortfall { color: var(--unexplained) }

.bar { display: flex; gap: 2px; height: 0.7rem; overflow: hidden; border-radius: 0.35rem }
.bar > span { min-width: 4px; background: var(--kind); print-color-adjust: exact }

.bar > .unexplained {
  background: repeating-linear-gradient(
    135deg, var(--kind) 0 3px, color-mix(in srgb, var(--kind) 35%, var(--card)) 3px 6px
  );
}

.legend { display: flex; flex-wrap: wrap; gap: 0.25rem 1rem; font-size: 0.875rem }

.legend > span::before {
  content: "";
  display: inline-block;
  width: 0.6rem;
  height: 0.6rem;
  margin-inline-end: 0.35rem;
  border-radius: 2px;
  background: var(--kind);
  print-color-adjust: exact;
}

/* The balance reads as a sum. */

.balance { display: grid; gap: 1rem }
.balance dl { display: grid; grid-template-columns: repeat(4, 1fr); gap: 0.75rem; margin: 0 }
.balance dl > div { position: relative; text-align: center }
.balance dt { color: var(--muted-foreground); font-size: 0.875rem }
.balance dd { margin: 0; color: var(--kind, inherit); font: 600 2.25rem/1.2 var(--font-heading) }

.balance dl > div + div::before {
  content: "+";
  position: absolute;
  inset: auto auto 0.4rem -0.8rem;
  color: var(--muted-foreground);
  font-size: 1.4rem;
}

.balance dl > .total::before { content: "=" }

@media (width < 40rem) {
  .balance dl { align-items: end }
  .balance dt { font-size: 0.75rem }
  .balance dd { font-size: 1.4rem }
  .balance dl > div + div::before { inset: auto auto 0.1rem -0.7rem; font-size: 1rem }
}

/* The list of collections */

.collections {
  display: grid;
  grid-template-columns: repeat(auto-fill, minmax(min(24rem, 100%), 1fr));
  gap: 1rem;
  padding: 0;
  list-style: none;
}

.collections > li { position: relative; margin: 0; --gap: 0.75rem }
.collections > li:hover { border-color: var(--primary-text) }
.collections h2 a { color: inherit; text-decoration: none; overflow-wrap: anywhere }
.collections h2 a::after { content: ""; position: absolute; inset: 0 }

/* Searching */

.book-search { width: 100%; max-width: 54rem }
.results { display: grid; max-width: 54rem; gap: 0.75rem; padding: 0; list-style: none }
.results > li { margin: 0; --gap: 0.4rem }
.results h2 { flex: 1 1 24rem; font-size: 1.1rem; overflow-wrap: anywhere }
.results mark { font-weight: 600 }

/* Signing in */

.welcome {
  display: grid;
  grid-template-columns: repeat(auto-fit, minmax(min(20rem, 100%), 1fr));
  gap: 3rem;
  align-content: center;
  align-items: center;
  max-width: 58rem;
  min-height: 90dvh;
  margin-inline: auto;
  padding: 1.5rem;
}

.welcome h1 { font-size: 2.5rem }
.welcome h1 + p { font-size: 1.15rem }
.emblem { width: 3rem; height: 3rem; color: var(--primary-text) }
.sign-in { width: 100%; max-width: 24rem; margin-inline: auto }
.signed-out { visibility: hidden }
.sign-in-again { width: 26rem; border: 0; background: none; box-shadow: none }
.sign-in-again[open] { display: grid; gap: 1rem }
.sign-in-again > .row { order: -1 }
.sign-in-again::backdrop { background: var(--background) }
fieldset[name=code] { display: contents }

/* A collection's page */

.parts { --gap: 2rem }
.parts > * { --gap: 0.75rem }
.notes { max-width: 54rem }
.correspondence { display: grid; max-width: 54rem; gap: 0.75rem; padding: 0; list-style: none }
.correspondence > li { margin: 0; --gap: 0.6rem }
.correspondence h3 { flex: 1 1 14rem; font-size: 1.1rem; overflow-wrap: anywhere }
.outgoing { background: none; border-style: dashed }
.correspondence .legend { max-width: none }
.selection { max-width: 54rem; margin-bottom: -1.25rem; padding-block: 0.6rem; background: var(--muted) }
.selection.in-use { position: sticky; top: 3.75rem; z-index: 1 }
.history blockquote { --gap: 0.3rem }
.history { font-size: 0.875rem }
.history > :not(summary) { margin-block: 0.5rem 0 }
.struck > :is(.prose, .legend) { color: var(--muted-foreground); text-decoration: line-through }

/* Bring home */

.holdings td { vertical-align: baseline }
.open-requests { min-width: 0; padding-block: 0.4rem; --gap: 0.4rem }
.open-requests > p { margin: 0 }
.open-requests > .row { flex-wrap: wrap }
.open-requests > .row + * { margin-top: 0.5rem }

/* Where its columns wouldn't fit, the table is kept narrow enough to turn into cards. */
@media screen and (width < 66rem) {
  .holdings { max-width: 43rem }
  .open-requests { padding-block: 0 }
}

/* Renamings */

.former { display: block }
dialog .renamings { margin-top: 1.25rem; padding-top: 1rem; border-top: 1px solid var(--border) }
.renamings { max-width: 54rem; --gap: 0.4rem }
.renamings h3 { font-size: 1.1rem }
.renamings ol { margin: 0; font-size: 0.875rem; overflow-wrap: anywhere }
.renamings li, .former { white-space: pre-wrap } /* A renaming may only mend the spacing. */

/* Logging a reply */

.with-aside { display: grid; gap: 1.5rem; align-items: start }

@media (width >= 56rem) {
  .with-aside { grid-template-columns: minmax(0, 1fr) 20rem }
  .with-aside > aside { position: sticky; top: 5rem }
}

.figures:not([hidden]) { display: contents }

.transfer {
  display: grid;
  grid-template-columns: minmax(0, 1fr) 6.5rem 6.5rem auto;
  gap: 0.75rem;
  align-items: start;
  padding: 0.75rem;
  border-radius: var(--radius);
  background: var(--muted);
}

.transfer > button { margin-top: 1.6rem }

@media (width < 40rem) {
  .transfer { grid-template-columns: 1fr 1fr auto }
  .transfer > :first-child { grid-column: 1 / -1 }
}

.tally h3 { font-size: 1rem }
.tally dl { display: grid; gap: 0.4rem; margin: 0 }
.tally dl > div { display: flex; justify-content: space-between; align-items: baseline }
.tally dl > div:first-child { padding-bottom: 0.4rem; border-bottom: 1px solid var(--border) }
.tally dd { margin: 0; font-weight: 600; font-variant-numeric: tabular-nums }

/* A letter is printed by itself. */

.letter, .printed-letter { font: 1.05rem/1.5 var(--font-heading) }
.printed-letter { display: none }
.printed-letter > p { margin-block: 1.5rem }

@media print {
  .printed-letter { display: block }
  .screen-only, .actions, .shell:has(.printed-letter) > header { display: none }
}
