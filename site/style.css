@import "stet/look";

/* The build works out the page's colors from this turf green. */
@palette { color: #166534 }

.sign-in { width: 100%; max-width: 24rem; margin-inline: auto }
.signed-out { visibility: hidden }
.sign-in-again { width: 26rem; border: 0; background: none; box-shadow: none }
.sign-in-again[open] { display: grid; gap: 1rem }
.sign-in-again > .row { order: -1 }
.sign-in-again::backdrop { background: var(--background) }
fieldset[name=code] { display: contents }

/* In the header, names give way to the links and buttons. */
.brand { min-width: 0 }
.brand:only-child { margin-inline: 0 auto }
.shell > header > :is(nav, .row) { flex: none }
.header-name { overflow: hidden; white-space: nowrap; text-overflow: ellipsis }
button > .header-name { max-width: min(12vw, 12rem) }
.avatar { overflow: hidden } /* One letter can be wider than the circle. */
/* A tablet has the links in the header, and little room left for the league's name. */
@media (48rem < width < 62rem) { .shell > header:has(nav) :is(nav svg, button > .header-name) { display: none } }

.stats { grid-template-columns: repeat(3, minmax(0, 1fr)); column-gap: 1rem }
.stats dd { font-size: clamp(1.25rem, 4vw, 1.875rem) }

/* These hold names that people choose, which may have no spaces. */
hgroup, .lobby-teams li > div, .outcomes small, .offer-notice { overflow-wrap: anywhere }

/* A main column, with a narrower one beside it where there's room. */
.with-aside { display: grid; grid-template-columns: minmax(0, 1fr); gap: 1.5rem; align-items: start }
@media (min-width: 62rem) { .with-aside { grid-template-columns: minmax(0, 1fr) 24rem } }

.league-card { color: inherit; text-decoration: none }
.league-card:hover { border-color: var(--primary) }
.league-card hgroup { flex: 1 }
.lobby-teams li { align-items: center; gap: 0.75rem }
.invitation { width: 100%; max-width: 36rem; margin-inline: auto }

/* Athletes and rosters */
.athlete { display: inline-flex; align-items: center; gap: 0.5rem }
.position { flex: none; justify-content: center; width: 2.25rem; font-weight: 700 }
/* A mark that doesn't fit beside the name goes under it, clear of the position's badge. */
.marked-athlete { display: flex; flex: 1; flex-wrap: wrap; align-items: center; gap: 0.125rem 0.375rem; padding-inline-start: 2.75rem }
.marked-athlete .athlete { margin-inline-start: -2.75rem }
.mark { font-size: 0.75rem }
.projection { flex: none }
.roster { display: grid; gap: 0.5rem; margin: 0; padding: 0; list-style: none }
.roster li { display: flex; align-items: center; justify-content: space-between; gap: 0.5rem; margin: 0 }
.roster .open-spots { justify-content: center; padding: 0.25rem; border: 1px dashed var(--input); border-radius: var(--radius) }

.team-cards { margin-block-start: 1.5rem; display: grid; grid-template-columns: repeat(auto-fill, minmax(min(20rem, 100%), 1fr)); gap: 1rem }
.team-card hgroup { flex: 1 }
.team-card.mine { border-color: var(--primary) }
.allowance progress { width: 100% }

/* The banner at the top of a league's screen, striped like a mown field. */
.scoreboard {
  display: grid; gap: 1.25rem; margin-block-end: 1.25rem;
  padding: clamp(1rem, 3vw, 1.75rem); border-radius: calc(var(--radius) * 2);
  background: repeating-linear-gradient(100deg, #0f3d24 0 5rem, #124529 5rem 10rem);
  --muted-foreground: #bfdcc9; --border: #ffffff38; --primary: #fcd34d; --primary-foreground: #1c1917;
}
.scoreboard header > .row > button:not(.primary, :hover) { background: #ffffff26 }
.scoreboard hgroup { flex: 1 1 12rem }
.scoreboard h1 { font-weight: 800; font-style: italic; text-transform: uppercase }
.scoreboard dd small { display: inline; color: var(--muted-foreground); font-size: 0.875rem; font-weight: 400; letter-spacing: 0 }
.overdue, .offer-notice { margin-block-end: 1.25rem }
:is(.overdue, .offer-notice) > span { flex: 1 1 12rem }

/* Claims */
@media (min-width: 62rem) {
  .desk { grid-template-columns: minmax(0, 1fr) 28rem; grid-template-rows: auto 1fr }
  .free-agents { grid-area: 1 / 1 / 3 }
}
.free-agents td button { min-width: 3rem }
.claim { display: flex; flex: 1; align-items: center; gap: 0.25rem }
.claim > div { display: grid; flex: 1; min-width: 0; margin-inline-start: 0.5rem }
.price {
  flex: none; min-width: 3rem; padding: 0.375rem 0.5rem; border-radius: var(--radius);
  background: light-dark(#fef3c7, #42320b); color: light-dark(#713f12, #fde68a);
  font-weight: 700; font-variant-numeric: tabular-nums; text-align: center;
}
.claim .invalid { display: flex; align-items: center; gap: 0.25rem; font-weight: 600 }
/* On a phone, one line would cut off the chosen athlete's marks. */
.drop-choice { height: auto; padding-block: 0.25rem; white-space: normal }
.equal-claims { display: grid; gap: 0.25rem }

/* Trades */
section > .team-cards { margin-block-start: 0; align-items: start }
section > .team-cards:empty { display: none }
.terms { display: grid; grid-template-columns: repeat(auto-fit, minmax(min(16rem, 100%), 1fr)); gap: 0.75rem 1.5rem; margin: 0 }
.terms dt { color: var(--muted-foreground); font-size: 0.875rem; font-weight: 400 }
.terms dd { margin: 0.25rem 0 0 }
.goods { display: grid; gap: 0.25rem; margin: 0; padding: 0; list-style: none }
.goods li { margin: 0 }
.terms li { display: flex; align-items: center; justify-content: space-between; gap: 0.5rem }
.logged-side { display: grid; gap: 0.25rem; padding-block: 0.25rem; overflow-wrap: anywhere }
.trade-log td { vertical-align: top }
dialog.trade { width: 46rem; --column-width: 17rem }
.pick { display: flex; align-items: center; gap: 0.5rem; min-height: 2rem; padding-block: 0.125rem }
.trade fieldset, fieldset.drops { gap: 0.25rem }
.trade legend, .drops legend { font-weight: 600 }
.warnings > * { max-width: none; margin: 0 }
.warnings:empty { display: none }
.spoiled { display: block }
.spoiled ul { margin: 0.25rem 0 0 }

/* Results */
.report { --column-width: 24rem; align-items: start }
.outcomes { margin: 0; padding: 0; list-style: none }
.outcomes:empty { display: none }
.outcomes li {
  display: grid; grid-template-columns: auto minmax(0, 1fr); gap: 0.25rem 0.75rem; align-items: start;
  margin: 0; padding-block: 0.75rem; border-block-start: 1px solid var(--border);
}
.outcomes .price { grid-row: span 2 }
.outcomes .row { justify-content: space-between }
.price.unpaid { background: var(--muted); color: var(--muted-foreground) }
.last-week { max-width: none; margin-block-end: 1.25rem; padding: 0.625rem 1rem; border-radius: var(--radius); background: var(--muted) }

/* Standings */
.place { display: inline-block; width: 1.75rem }
.standings tr:has(.my-team) { --row-background: color-mix(in srgb, var(--primary) 8%, var(--background)) }

.how-it-works { display: grid; gap: 1rem; margin: 0; padding-inline-start: 1.5rem }
.how-it-works li::marker { color: var(--primary-text); font-weight: 800 }
.how-it-works p { margin: 0.125rem 0 0 }

/* What a visitor sees first. */
main.flow:has(.welcome) { max-width: 64rem }
.welcome .scoreboard h1 { font-size: clamp(1.75rem, 5vw, 2.5rem); line-height: 1.1 }
.welcome .how-it-works li::marker { color: var(--primary) }
@media (min-width: 62rem) { .welcome .scoreboard { order: -1 } }
.account-form { max-width: 28rem }
