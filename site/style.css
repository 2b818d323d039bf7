@import "stet/look";

/* Deep water, with the yellow of a crane. The build works out the other colors from this one. */
@palette { color: #14507a; gray: cool }

:root {
  --font-size: 15px;
  --night: #0c2a40;
  --crane: #f5b417;
  --on-crane: #2a1c00;
  --second-turn: light-dark(#7a4bb0, #c5a3f0);
  --on-second-turn: light-dark(#fff, #1e1033);
}

.shell > header { background: var(--night); border-color: var(--night) }
.shell > header .brand svg { background: var(--crane); color: var(--on-crane) }
.shell > header nav { background: var(--night) }
.shell > header nav a { position: relative }
.shell > header :is(nav a[aria-current], nav a:hover, button:hover) { background: #ffffff1f }
.waiting-count { min-width: 1.2rem; padding-inline: .3rem; border-radius: 1rem; background: var(--crane); color: var(--on-crane); font-size: .75rem; font-weight: 700; line-height: 1.2rem; text-align: center }
@media (width < 46rem) { .waiting-count { position: absolute; top: .2rem; left: 55% } }
main section { border-top: 1px solid var(--border) }

/* Signing in */
.sign-in { width: 100%; max-width: 24rem; margin-inline: auto }
.signed-out { visibility: hidden }
.sign-in-again { width: 26rem; border: 0; background: none; box-shadow: none }
.sign-in-again[open] { display: grid; gap: 1rem }
.sign-in-again > .row { order: -1 }
.sign-in-again::backdrop { background: var(--background) }
fieldset[name=code] { display: contents }

/* Pieces that several screens use */
.clock { font-variant-numeric: tabular-nums }
.beside { margin-inline-start: .5rem }
.cards { display: grid; grid-template-columns: repeat(auto-fill, minmax(min(20rem, 100%), 1fr)); gap: 1rem; align-items: start }
.cards > * { max-width: none }
.columns > form { align-self: start }
.list > li { align-items: center; gap: .5rem }
.row-actions { justify-content: end; flex-wrap: nowrap; --gap: .25rem }
.field-row { display: grid; grid-template-columns: 1fr 1fr; gap: 1rem }
.call-off, .remove-time { margin-inline-end: auto }
.auction-started { flex-direction: column; align-items: start; gap: .35rem }
.expected-field { --gap: .35rem }
.expected-field input { max-width: 12rem; min-height: 2.75rem }

/* A boat's name can be 40 characters with no space in them, so whatever may hold one wraps anywhere. */
.card, dialog, .came-in-empty { overflow-wrap: anywhere }
@media (width >= 46rem) { .line .boat-name { width: max-content; max-width: 16rem; white-space: normal; overflow-wrap: anywhere } }
.panel-buttons button, .own-boat button.link { max-width: 100%; height: auto; white-space: normal }

/* A morning's heading */
.open-dates { display: flex; gap: .5rem; overflow-x: auto; padding-block: .15rem }
.open-dates a {
  padding: .35rem .9rem; border: 1px solid var(--border); border-radius: 2rem;
  color: inherit; text-decoration: none; white-space: nowrap;
}
.open-dates a[aria-current] { border-color: var(--primary); background: var(--primary); color: var(--primary-foreground); font-weight: 600 }
main > .alert { max-width: none; overflow-wrap: anywhere }

/* The panels above the line. They're used with cold hands, so their buttons are large. */
.panels { display: grid; grid-template-columns: repeat(auto-fit, minmax(min(24rem, 100%), 1fr)); gap: 1rem }
.panels button { min-height: 2.75rem }
.panels button.large { min-height: 3.25rem; padding: .5rem 1.5rem; font-size: 1.1rem }
.panel-buttons { margin-top: auto; padding-top: .4rem }
.big-name { font-size: 1.75rem; line-height: 1.15 }
.crane-panel { --gap: .6rem }
.crane-panel p { margin: 0 }
.idle { color: var(--muted-foreground) }
.crane-panel > h2 { color: var(--muted-foreground); font-size: .8rem; letter-spacing: .06em; text-transform: uppercase }
.on-crane.is-busy { border-color: var(--crane); background: color-mix(in oklab, var(--crane) 13%, var(--card)) }

.own-turns { border-color: color-mix(in oklab, var(--primary) 35%, var(--card)); background: color-mix(in oklab, var(--primary) 6%, var(--card)) }
.own-turns button:not(.primary, .ghost, .danger) { background: var(--card); box-shadow: inset 0 0 0 1px var(--input) }
.own-turn { display: grid; grid-template-columns: fit-content(45%) 1fr; align-items: center; gap: 1rem }
.own-turns p { margin: 0 }
.big-time { font-size: 2.5rem; line-height: 1; letter-spacing: -.02em; color: var(--primary-text) }
.field-and-button { display: grid; grid-template-columns: minmax(0, 12rem) max-content; gap: .75rem; align-items: end }
.field-and-button input { min-height: 2.75rem }

/* The line */
.line dialog { text-align: start } /* It opens from a cell that is aligned to the end. */
.line { margin-top: 1rem }
.line th:first-child, .line td:first-child { padding-inline-start: .5rem }
.line tr:has(.is-own) { --row-background: color-mix(in oklab, var(--primary) 8%, var(--background)) }
.line tr:has(.is-unloading) { --row-background: color-mix(in oklab, var(--crane) 16%, var(--background)) }
.line tr:has(.is-finished) td { color: var(--muted-foreground) }
.line small { display: inline }
.line :is(.line-start, .expected) { display: block }
.boat-cell { display: flex; flex-wrap: wrap; align-items: center; gap: 0 .5rem }
.boat-cell .badge { margin: 0 }
.place { width: 1.25rem; color: var(--muted-foreground); font-variant-numeric: tabular-nums }
.badge.second-turn { background: color-mix(in oklab, var(--second-turn) 16%, transparent); color: var(--second-turn) }

/* On a phone each turn takes two lines, under its times, as on a departure board. */
@media (width < 46rem) {
  .line table, .line tbody { display: block; min-width: 0 }
  .line thead, .line colgroup, .line .place:empty, .line .verdict.muted, .line .boxes small, .line .boat-cell small { display: none }
  .line tbody tr {
    display: grid; gap: .1rem .6rem; align-items: center; height: auto; padding: .6rem .5rem;
    grid-template: "start boat boat menu" "end boxes status menu" ". note note menu" ". verdict verdict menu" / 3.1rem 4.6rem 1fr auto;
    border-bottom: 1px solid var(--border); background: var(--row-background);
  }
  .line tbody td, .line tbody td:first-child { display: block; width: auto; height: auto; padding: 0; border: 0; background: none; box-shadow: none; white-space: normal }
  .line td:nth-child(1) { grid-area: boat }
  .line tbody td:nth-child(2) { display: contents }
  .line .place { width: auto }
  .line .place::before { content: "No. " }
  .line .start { grid-area: start }
  .line .line-start { grid-area: note }
  .line .line-start::before { content: "Starts " }
  .line td:nth-child(3) { grid-area: end; color: var(--muted-foreground) }
  .line td:nth-child(4) { grid-area: boxes }
  .line td:nth-child(5) { grid-area: status }
  .line td:nth-child(6) { grid-area: verdict }
  .line td:nth-child(7) { grid-area: menu }
  .line td:only-child { grid-column: 1 / -1 }
  .line .badge { margin-inline: 0 }
  .line .boxes strong { font-weight: normal }
}

.logbook ol { list-style: none; margin-block: .75rem; padding: 0; max-width: 52rem; display: grid; grid-template-columns: fit-content(25%) 1fr fit-content(25%); gap: .5rem 1rem }
.logbook p { margin: 0 }
.logbook li { display: grid; grid-column: 1 / -1; grid-template-columns: subgrid; align-items: baseline; margin: 0; overflow-wrap: anywhere }
