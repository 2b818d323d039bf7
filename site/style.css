@import "stet/look";

/* The build works out the page's colors from this one. `stet doc PAGE-PARTS.look` has the other settings, and the classes. */
@palette { color: #14507a }

.sign-in { width: 100%; max-width: 24rem; margin-inline: auto }
.signed-out { visibility: hidden }
.sign-in-again { width: 26rem; border: 0; background: none; box-shadow: none }
.sign-in-again[open] { display: grid; gap: 1rem }
.sign-in-again > .row { order: -1 }
.sign-in-again::backdrop { background: var(--background) }
fieldset[name=code] { display: contents }

.cards { display: grid; grid-template-columns: repeat(auto-fill, minmax(min(20rem, 100%), 1fr)); gap: 1rem; align-items: start }
.row-actions { justify-content: end; flex-wrap: nowrap; --gap: .25rem }
.field-row { display: grid; grid-template-columns: repeat(auto-fit, minmax(8rem, 1fr)); gap: 1rem }
.beside { margin-inline-start: .5rem }
.clock { font-variant-numeric: tabular-nums }
.panels { display: grid; grid-template-columns: repeat(auto-fit, minmax(min(26rem, 100%), 1fr)); gap: 1rem }
.own-turn { display: flex; flex-wrap: wrap; align-items: center; gap: .25rem 1rem }
.big-time { font-size: 2.5rem; line-height: 1; letter-spacing: -.02em }
.field-and-button { display: grid; grid-template-columns: minmax(0, 12rem) max-content; gap: .75rem; align-items: end }
.big-name { font-size: 1.75rem; line-height: 1.15 }
.panel-buttons { margin-top: auto }
.idle { color: var(--muted-foreground) }
button.large { min-height: 3.25rem; padding-inline: 1.5rem; font-size: 1.1rem }
.logbook ol { list-style: none; margin: 0; padding: 0; display: grid; grid-template-columns: max-content 1fr max-content; gap: .5rem 1rem }
.logbook li { display: grid; grid-column: 1 / -1; grid-template-columns: subgrid; align-items: baseline }

:root {
  --crane: #f5b417;
  --second-turn: light-dark(#7a4bb0, #c5a3f0);
  --on-second-turn: light-dark(#fff, #1e1033);
}
