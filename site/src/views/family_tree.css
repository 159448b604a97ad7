.family-tree { gap: 0.75rem }
.family { max-height: 17rem; overflow-y: auto; outline: none; font-size: 0.92rem; line-height: 1.25rem }
.family :global(.tree-row:hover) { background: var(--paper-light) }
.family :global(.tree-row[aria-selected=true]) { background: #f8d9c8 }
.family:focus-visible :global(.is-current) { outline: 2px solid var(--red); outline-offset: -2px }
.family :global(:is(.tree-arrow, .tree-detail)) { color: var(--faded-ink) }

/* A row grows to fit its words, where the tree's own styles would cut them short. */
.family :global(.tree-row) { height: auto; align-items: start }
.family :global(.tree-arrow) { height: 1.75rem; padding-inline-start: calc(0.375rem + var(--indent) * 1rem) }
.family :global(.tree-text) { display: grid; grid-template-columns: minmax(0, 1fr) max-content; row-gap: 0; align-items: baseline; padding-block: 0.25rem }
.family :global(:is(.tree-label, .tree-detail)) { max-width: none; white-space: normal }
.parent { margin: 0; color: var(--faded-ink); font-size: 0.8rem; line-height: 1.1 }
