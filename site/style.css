@import "stet/look";

/* The build works out the page's colors from this one. */
@palette { color: #27566b; gray: warm }

:root {
  --font-heading: "Iowan Old Style", Charter, Georgia, "Liberation Serif", serif;
  --radius: 0.5rem;
}

h1 { font-size: 2rem; overflow-wrap: anywhere }
h2 { font-size: 1.35rem }
.brand { font-family: var(--font-heading); font-size: 1.15rem }
.narrow-card { max-width: 32rem }

/* Signing in */

.welcome {
  display: grid;
  grid-template-columns: repeat(auto-fit, minmax(min(20rem, 100%), 1fr));
  gap: 3rem;
  align-content: center;
  align-items: center;
  max-width: 58rem;
  min-height: 90dvh;
  margin-inline: auto;
  padding: 1.5rem;
}

.welcome h1 { font-size: 2.5rem }
.welcome h1 + p { font-size: 1.15rem }
.emblem { width: 3rem; height: 3rem; color: var(--primary-text) }
.sign-in { width: 100%; max-width: 24rem; margin-inline: auto }
.signed-out { visibility: hidden }
.sign-in-again { width: 26rem; border: 0; background: none; box-shadow: none }
.sign-in-again[open] { display: grid; gap: 1rem }
.sign-in-again > .row { order: -1 }
.sign-in-again::backdrop { background: var(--background) }
fieldset[name=code] { display: contents }
