ol:empty { display: none }
li { display: grid; grid-template-columns: 2.6rem 1fr; padding: 0.2rem 0; border-top: 1px solid var(--paper-edge); font-size: 0.92rem; line-height: 1.25 }
li.sign { padding-top: 0; border: 0; color: var(--red) }
li.welcome { color: var(--green) }
span { display: flex; gap: 0.3rem; align-items: center }
.finding { color: var(--blue-ink); font: 700 0.85rem/1.3 var(--font-typed) }
