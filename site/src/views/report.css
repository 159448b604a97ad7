.report { min-height: 7.25rem; padding-block: 0.7rem }
.news { display: grid; gap: 0.1rem; animation: arrive 0.6s }
.happening { display: flex; flex-wrap: wrap; gap: 0 0.5rem; align-items: center; font-size: 1.05rem }
.happening button { margin-left: auto }
.welcome { color: var(--green) }
.unwelcome { color: var(--red) }
.gossip, .settlement { font-size: 0.95rem; line-height: 1.3 }
.settlement { color: var(--blue-ink) }
.finding { color: var(--blue-ink); font: 700 0.9rem var(--font-typed) }

@media (max-width: 48rem) { .report { min-height: 5.5rem } }
@keyframes arrive { from { opacity: 0; translate: 0 6px } }
