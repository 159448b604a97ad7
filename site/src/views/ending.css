/* `frame_margin` in drawing.stet counts the padding at the sides. */
.ending { display: grid; grid-template-columns: minmax(0, 1fr); gap: 1.25rem; max-width: 88rem; margin: auto; padding: 1.25rem 1rem 3rem }
header { display: grid; gap: 0.3rem; justify-items: center; text-align: center }
.dates { color: var(--brass); font-size: 0.85rem; letter-spacing: 0.2em; text-transform: uppercase }
h1 { font-size: clamp(1.5rem, 3vw, 2.1rem); line-height: 1.15; outline: none }
h2 { font-size: 1.3rem }
.summary { font-size: 1.1rem }

.notes h2 { margin: 0.5rem 0 1rem; text-align: center }
.notes > div { display: flex; flex-wrap: wrap; gap: 1.1rem; align-items: start; justify-content: center }
.notes :global(.letter) { flex: 0 1 19rem }
.notes :global(.letter:nth-child(3n + 2)) { rotate: 1deg }
footer { display: flex; flex-wrap: wrap; gap: 0.75rem; justify-content: center; margin-top: 1rem }

:is(.laws, .theories) :global(:is(div, table, tr, th, td)) { background: none }
:is(.laws, .theories) :global(td) { white-space: normal }
