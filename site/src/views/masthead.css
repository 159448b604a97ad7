header { display: flex; flex-wrap: wrap; gap: 0.5rem 2rem; align-items: center; justify-content: space-between }
.when { display: flex; gap: 0.9rem; align-items: center }
.year { color: var(--brass); font-size: 2.8rem; font-weight: 700; line-height: 1; font-variant-numeric: lining-nums tabular-nums }
h1 { font-size: 1.15rem; line-height: 1.2 }
.keeper { font-size: 0.95rem; font-style: italic; opacity: 0.85 }

/* In a narrow window these take two rows, before the gauges have to take one of their own. */
.controls { display: flex; flex: 1 1 12.75rem; flex-wrap: wrap; gap: 0.2rem 2rem }
.works { display: flex; gap: 0.6rem; align-items: center; font-variant-numeric: lining-nums }

.gauges { display: flex; gap: 1.5rem; margin: 0 }
.gauges > div { position: relative; display: block }
.gauges > .dial { padding-left: 3.3rem }
dt { color: var(--brass); font-size: 0.7rem; letter-spacing: 0.1em; text-transform: uppercase }
dd { margin: 0; font-size: 1.5rem; font-weight: 700; line-height: 1.1; font-variant-numeric: lining-nums }
.low dd { color: #ff9078 }
svg { position: absolute; top: 50%; left: 0; width: 2.9rem; translate: 0 -50% }
.face { fill: var(--paper-light); stroke: #c39a3f; stroke-width: 4 }
.ticks { fill: none; stroke: var(--ink); stroke-width: 4; stroke-dasharray: 0.3 1.67 }
.red-line { fill: none; stroke: #d2432e; stroke-width: 4 }
.needle { fill: var(--ink); transition: rotate 0.9s cubic-bezier(0.3, 1.6, 0.5, 1) }

@media (max-width: 40rem) {
  .year { font-size: 2.2rem }
  .gauges { flex: 1 1 100%; flex-wrap: wrap; gap: 0.5rem; justify-content: space-between }
  .gauges > .dial { padding-left: 2.2rem }
  svg { width: 1.9rem }
  dt { font-size: 0.62rem; letter-spacing: 0.03em }
  dd { font-size: 1.2rem }
}
