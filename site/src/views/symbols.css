.changes { display: inline-flex; flex-wrap: wrap; gap: 0 0.6rem; font-size: 0.875rem; font-weight: 400 }
.change { color: var(--green); white-space: nowrap }
.change.loss { color: var(--red) }
