.timeline { --track-height: 2.75rem; margin: 0; display: grid; gap: .5rem }
/* Its margins leave room for half of an hour's label at each end. */
.scale { position: relative; margin-inline: 1rem; padding-block: 2.1rem 1.6rem; isolation: isolate }
.track { position: relative; height: var(--track-height); border-radius: .375rem; background: var(--muted) }

.block, .key { --fill: var(--primary); --ink: var(--primary-foreground) }
.is-second { --fill: var(--second-turn); --ink: var(--on-second-turn) }
.is-at_sea { --fill: light-dark(#b5dcf5, #173f5c); --ink: var(--foreground) }
.key.is-own { --fill: var(--border); --ink: var(--foreground) }
.is-unloading { --fill: var(--crane); --ink: var(--on-crane) }
.is-finished { --fill: color-mix(in oklab, var(--muted-foreground) 32%, var(--background)); --ink: var(--foreground) }

.block {
  position: absolute; inset-block: 0; min-width: 3px;
  display: flex; align-items: center;
  border-radius: .375rem; box-shadow: inset -2px 0 var(--background);
  background: var(--fill); color: var(--ink); font-size: .8rem; font-weight: 600;
  print-color-adjust: exact;
}
/* A name lies over the auction's line and hatching, on a patch of its block's color. */
.block-name { z-index: 1; flex: 1; display: flex; container-type: inline-size }
.block span { margin-inline: .25rem; padding-inline: .2rem; border-radius: .2rem; background: var(--fill); overflow: hidden; text-overflow: ellipsis; white-space: nowrap }
/* The underline has the color of the name, which stands out on any fill and means no stage. */
.block.is-own, .key.is-own::before { background: linear-gradient(var(--ink) 0 0) 0 85% / 100% 3px no-repeat, var(--fill) }
@container (width < 2.9rem) { .block span { display: none } }
@media (prefers-reduced-motion: no-preference) { .block { transition: left .5s, width .5s } }

.tick {
  position: absolute; bottom: 0; padding-top: .4rem; translate: -50%;
  background: linear-gradient(var(--input) 0 0) top center / 1px .35rem no-repeat;
  color: var(--muted-foreground); font-size: .75rem; line-height: 1.2rem;
}

.after-auction {
  position: absolute; top: .2rem; bottom: 1.6rem; right: 0; pointer-events: none;
  border-left: 2px solid var(--destructive);
  background: repeating-linear-gradient(135deg, color-mix(in oklab, var(--destructive) 30%, transparent) 0 2px, transparent 2px 8px);
}
.after-auction span {
  position: absolute; right: 100%; padding-inline-end: .5rem; white-space: nowrap;
  color: var(--destructive); font-size: .8rem; font-weight: 600; line-height: 1.2rem;
}
.after-auction.is-wide span { right: auto; left: 0; padding-inline: .5rem; background: var(--background) }

/* The needle stops at each edge of the track, so that it never crosses a name. */
.now { position: absolute; top: 1.55rem; height: .55rem; border-left: 2px solid var(--foreground) }
.now::after { content: ""; position: absolute; top: calc(100% + var(--track-height)); left: -2px; height: .35rem; border-left: inherit }
.now::before { content: ""; position: absolute; top: -3px; left: -5px; width: 8px; height: 8px; border-radius: 50%; background: var(--foreground) }

figcaption { font-size: .8rem; gap: .25rem 1rem }
.key::before { content: ""; display: inline-block; width: .7rem; height: .7rem; margin-inline-end: .35rem; border-radius: .2rem; background: var(--fill) }
