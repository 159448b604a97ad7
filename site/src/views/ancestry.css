.ancestry { display: grid; grid-template-columns: minmax(0, 1fr) 22rem; gap: 0.75rem; align-items: start }
.drawing { padding: 0.5rem }
svg { display: block; width: 100%; user-select: none }

/* Otherwise the browser may scroll the page to keep a part of the drawing that has moved in place. */
.frame { overflow-anchor: none }

.laid { animation: lay 1.4s 1.2s ease-out backwards }
.stories, .stories > section { display: grid; grid-template-columns: minmax(0, 1fr); gap: 0.75rem }

.key, .legend, .legend li, label { display: flex; flex-wrap: wrap; gap: 0.2rem 1rem; align-items: center; font-size: 0.85rem }
.key { justify-content: space-between; padding-inline: 0.4rem }
label, .legend li { gap: 0.35rem }
input { width: 7rem }
.legend li::before { content: ""; width: 1.1rem; box-sizing: border-box }
.life::before { border-top: 5px solid var(--red) }
.descent::before { border-top: 2px solid #1a120a }
.believed::before { border-top: 3px dotted #f0402a }
.really::before { border-top: 3px solid #0a5fd0 }
.legend .written::before { width: 9px; height: 13px; border: 2px solid var(--blue-ink); background: #fff }
.legend .done::before { width: 8px; height: 8px; border: 1px solid; border-radius: 50%; background: #fff }
.legend .sealed::before { content: "✓"; height: 1.1rem; border: 1px solid; border-radius: 50%; background: #ffd23d; font: 700 0.7rem/1rem sans-serif; text-align: center }

.stories > .story { gap: 0.4rem; min-height: 19.5rem; font-size: 0.97rem; line-height: 1.3 }
.story h2 { font-size: 1.2rem }
.truth { color: var(--blue-ink); font-weight: 700 }
.verdict {
  justify-self: end;
  margin-top: 0.4rem;
  padding: 0.15rem 0.6rem;
  border: 3px double;
  color: var(--faded-ink);
  font: 700 0.95rem var(--font-typed);
  text-transform: uppercase;
  rotate: -3deg;
}
.lucky, .wise { color: var(--green) }
.backward { color: var(--red) }
.family { max-height: 17rem; overflow-y: auto; outline: none; font-size: 0.92rem; line-height: 1.25rem }
.family :global(.tree-row:hover) { background: var(--paper-light) }
.family :global(.tree-row[aria-selected=true]) { background: #f8d9c8 }
.family:focus-visible :global(.is-current) { outline: 2px solid var(--red); outline-offset: -2px }
.family :global(:is(.tree-arrow, .tree-detail)) { color: var(--faded-ink) }

/* A row grows to fit its words, where the tree's own styles would cut them short. */
.family :global(.tree-row) { height: auto; align-items: start }
.family :global(.tree-arrow) { height: 1.75rem; padding-inline-start: calc(0.375rem + var(--indent) * 1rem) }
.family :global(.tree-text) { display: grid; grid-template-columns: minmax(0, 1fr) max-content; row-gap: 0; align-items: baseline; padding-block: 0.25rem }
.family :global(:is(.tree-label, .tree-detail)) { max-width: none; white-space: normal }
.parent { margin: 0; color: var(--faded-ink); font-size: 0.8rem; line-height: 1.1 }

@media (max-width: 64rem) { .ancestry { grid-template-columns: minmax(0, 1fr) } }
@media (max-width: 768px) { .frame { height: min(690px, 70svh); background: #163f73 } }
@keyframes lay { from { opacity: 0; translate: 0 -90px } }
