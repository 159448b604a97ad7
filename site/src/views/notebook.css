.notebook { gap: 0.4rem; outline: none }
ol:empty { display: none }
li { display: grid; grid-template-columns: minmax(0, 1fr) auto; gap: 0.1rem; padding: 0.3rem 0; border-top: 1px solid var(--paper-edge); line-height: 1.2 }
li button { grid-area: 1 / 2 / 3; align-self: start; margin-right: -0.4rem }
.theory { color: var(--blue-ink); font-size: 0.95rem; font-style: italic }
.awaited { display: flex; gap: 0.25rem; align-items: center; font-size: 0.82rem; font-weight: 700 }

details { padding: 0; border: 0 }
summary { padding: 0; font-size: 0.92rem }
form { display: grid; grid-template-columns: auto minmax(0, 1fr); gap: 0.3rem 0.5rem; align-items: center; margin-top: 0.4rem; font-size: 0.92rem }
select { width: 100%; min-height: 1.9rem; padding-block: 0; font-size: inherit }
.deed, form button, .refusal { grid-column: 1 / -1 }
