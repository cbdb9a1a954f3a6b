@import "stet/look";

/* The build works out the page's colors from this turf green. */
@palette { color: #166534 }

.sign-in { width: 100%; max-width: 24rem; margin-inline: auto }
.signed-out { visibility: hidden }
.sign-in-again { width: 26rem; border: 0; background: none; box-shadow: none }
.sign-in-again[open] { display: grid; gap: 1rem }
.sign-in-again > .row { order: -1 }
.sign-in-again::backdrop { background: var(--background) }
fieldset[name=code] { display: contents }

/* A main column, with a narrower one beside it where there's room. */
.with-aside { display: grid; grid-template-columns: minmax(0, 1fr); gap: 1.5rem; align-items: start }
@media (min-width: 62rem) { .with-aside { grid-template-columns: minmax(0, 1fr) 24rem } }

.league-card { color: inherit; text-decoration: none }
.league-card:hover { border-color: var(--primary) }
.league-card hgroup { flex: 1 }
.invitation { width: 100%; max-width: 36rem; margin-inline: auto }

/* Athletes and rosters */
.athlete { display: inline-flex; align-items: center; gap: 0.5rem }
.position { flex: none; justify-content: center; width: 2.25rem; font-weight: 700 }
.roster { display: grid; gap: 0.5rem; margin: 0; padding: 0; list-style: none }
.roster li { display: flex; align-items: center; justify-content: space-between; gap: 0.5rem; margin: 0 }
.roster .open-spots { justify-content: center; padding: 0.25rem; border: 1px dashed var(--input); border-radius: var(--radius) }

.team-cards { display: grid; grid-template-columns: repeat(auto-fill, minmax(min(20rem, 100%), 1fr)); gap: 1rem }
.team-card hgroup { flex: 1 }
.team-card.mine { border-color: var(--primary) }
.allowance progress { width: 100% }
