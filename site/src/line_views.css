.line { display: grid; gap: 2px; margin: 0 0 .75rem; padding: 0 }
.line li {
  display: grid; grid-template-columns: 1.6rem minmax(0, 3fr) minmax(0, 2fr); align-items: center;
  gap: .2rem .8rem; margin: 0; padding: .55rem .8rem; border-radius: var(--radius);
}
.nameless li { grid-template-columns: 1.2rem 7rem minmax(0, 1fr); gap: .5rem; padding: .35rem .5rem }
.nameless .wait { min-width: 0 }
.line small { display: block; color: var(--muted-foreground) }
.line a:not(:hover) { color: inherit; text-decoration: none }
.position { color: var(--muted-foreground); font: 1.2rem var(--font-heading) }
.chosen { background: color-mix(in srgb, var(--jade) 16%, var(--background)) }
.line .chosen small { color: inherit }
.unsuitable strong { font-weight: 400 }
.unsuitable .bar { opacity: .4 }

.wait { display: flex; flex: 1; align-items: center; gap: .6rem; min-width: 10rem }
.track { flex: 1; border-radius: 1rem; background: color-mix(in srgb, var(--foreground) 7%, transparent) }
.bar { display: block; height: .6rem; border-radius: inherit; background: var(--maize) }
.count { min-width: 4.8rem; text-align: end; font-variant-numeric: tabular-nums }

@media (max-width: 40rem) {
  .line:not(.nameless) li { grid-template-columns: 1.6rem minmax(0, 1fr) }
  .line:not(.nameless) .wait { grid-column: 2 }
}
