@import "stet/look";

/* The build works out the page's colors from this turf green. */
@palette { color: #166534 }

.sign-in { width: 100%; max-width: 24rem; margin-inline: auto }
.signed-out { visibility: hidden }
.sign-in-again { width: 26rem; border: 0; background: none; box-shadow: none }
.sign-in-again[open] { display: grid; gap: 1rem }
.sign-in-again > .row { order: -1 }
.sign-in-again::backdrop { background: var(--background) }
fieldset[name=code] { display: contents }

/* A main column, with a narrower one beside it where there's room. */
.with-aside { display: grid; grid-template-columns: minmax(0, 1fr); gap: 1.5rem; align-items: start }
@media (min-width: 62rem) { .with-aside { grid-template-columns: minmax(0, 1fr) 24rem } }

.league-card { color: inherit; text-decoration: none }
.league-card:hover { border-color: var(--primary) }
.league-card hgroup { flex: 1 }
.invitation { width: 100%; max-width: 36rem; margin-inline: auto }
