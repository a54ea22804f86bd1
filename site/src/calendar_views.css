.months { display: grid; gap: 2rem; grid-template-columns: repeat(auto-fit, minmax(min(19rem, 100%), 1fr)) }
.month { display: grid; grid-template-columns: repeat(7, 1fr); gap: 4px; align-content: start }
.month h2 { grid-column: 1 / -1; margin: 0 0 .4rem }
.month h2::first-letter { text-transform: uppercase }
.month small { text-align: center; color: var(--muted-foreground) }

.night {
  display: flex; flex-direction: column; align-items: center; gap: 1px;
  min-width: 0; padding: 0; border: 1px solid transparent; border-radius: 8px; opacity: 1;
}
.night :global(svg) { width: .8rem; height: .8rem }
button.night { height: 3rem; padding-top: 3px; justify-content: start; font-variant-numeric: tabular-nums }
button.night:disabled { cursor: default }
button.night:enabled:hover { border-color: var(--foreground) }
.night[aria-current] { box-shadow: 0 0 0 2px var(--foreground); font-weight: 700 }

.night-unavailable { border-color: var(--border); color: var(--muted-foreground) }
.night-available { background: color-mix(in srgb, var(--jade) 24%, var(--card)) }
.night-offered { background: color-mix(in srgb, var(--primary) 18%, var(--card)); border: 1px dashed var(--primary-text) }
.night-guest { background: var(--primary); color: var(--primary-foreground) }
.night-waited { background: #f2c14e; color: #3d2b00 }
.night-spent { background: var(--border); color: var(--foreground) }

.legend { display: flex; flex-wrap: wrap; gap: .4rem 1.2rem; margin: 0; padding: 0; font-size: .85rem }
.legend li { display: flex; align-items: center; gap: .4rem; margin: 0 }
.legend .night { width: 1.3rem; height: 1.3rem; justify-content: center; border-radius: 5px }

.strip { display: inline-flex; gap: 1px; vertical-align: middle }
.strip .night { width: 7px; height: 1.3rem; border-style: solid; border-radius: 2px }
.strip .night:nth-child(7n) { margin-inline-end: 3px }
