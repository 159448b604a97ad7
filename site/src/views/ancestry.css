.ancestry { display: grid; grid-template-columns: minmax(0, 1fr) 22rem; gap: 0.75rem; align-items: start }
.stories { display: grid; grid-template-columns: minmax(0, 1fr); gap: 0.75rem }

@media (max-width: 64rem) { .ancestry { grid-template-columns: minmax(0, 1fr) } }
