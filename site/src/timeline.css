.timeline { margin: 0; display: grid; gap: .5rem }
.scale { position: relative; padding-block: 1.6rem 1.4rem; overflow: hidden }
.track { position: relative; height: 2.75rem; border-radius: .375rem; background: var(--muted) }

.block, .key { --fill: var(--primary); --ink: var(--primary-foreground) }
.is-second { --fill: var(--second-turn); --ink: var(--on-second-turn) }
.is-at_sea { --fill: light-dark(#b5dcf5, #173f5c); --ink: var(--foreground) }
.is-unloading { --fill: var(--crane); --ink: var(--on-crane) }
.is-finished { --fill: color-mix(in oklab, var(--muted-foreground) 32%, var(--background)); --ink: var(--foreground) }

.block {
  position: absolute; inset-block: 0; min-width: 3px; container-type: inline-size;
  display: flex; align-items: center;
  border-radius: .375rem; box-shadow: inset -2px 0 var(--background);
  background: var(--fill); color: var(--ink); font-size: .8rem; font-weight: 600;
  print-color-adjust: exact;
}
.block span { padding-inline: .45rem; overflow: hidden; text-overflow: ellipsis; white-space: nowrap }
.block.is-own { box-shadow: inset -2px 0 var(--background), inset 0 -5px var(--crane) }
@container (width < 2.9rem) { .block span { display: none } }
@media (prefers-reduced-motion: no-preference) { .block { transition: left .5s, width .5s } }

.tick {
  position: absolute; bottom: 0; padding: .2rem 0 0 .25rem; border-inline-start: 1px solid var(--border);
  color: var(--muted-foreground); font-size: .75rem; line-height: 1.2rem;
}

.after-auction {
  position: absolute; top: .2rem; bottom: 1.4rem; right: 0; pointer-events: none;
  border-left: 2px solid var(--destructive);
  background: repeating-linear-gradient(135deg, color-mix(in oklab, var(--destructive) 30%, transparent) 0 2px, transparent 2px 8px);
}
.after-auction span {
  position: absolute; right: 100%; padding-inline-end: .5rem; white-space: nowrap;
  color: var(--destructive); font-size: .8rem; font-weight: 600; line-height: 1.2rem;
}

.now { position: absolute; top: 1.35rem; bottom: 1.15rem; border-left: 2px solid var(--foreground) }
.now::before { content: ""; position: absolute; top: -3px; left: -5px; width: 8px; height: 8px; border-radius: 50%; background: var(--foreground) }

figcaption { font-size: .8rem; gap: .25rem 1rem }
.key::before { content: ""; display: inline-block; width: .7rem; height: .7rem; margin-inline-end: .35rem; border-radius: .2rem; background: var(--fill) }
