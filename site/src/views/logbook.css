ol:empty { display: none }
li { display: grid; grid-template-columns: 2.6rem 1fr; padding: 0.2rem 0; border-top: 1px solid var(--paper-edge); font-size: 0.92rem; line-height: 1.25 }
li.sign { color: var(--red) }
li.sign + li { padding-top: 0; border: 0 }
li.welcome { color: var(--green) }
span { display: flex; gap: 0.3rem; align-items: center }
.finding { color: var(--blue-ink); font: 700 0.85rem/1.3 var(--font-typed) }

.offers { display: grid; grid-column: 1 / -1; gap: 0.15rem; margin-top: 0.2rem }
.offer {
  display: flex;
  gap: 0.3rem;
  align-items: center;
  justify-content: start;
  min-height: 1.5rem;
  padding: 0 0.4rem;
  border: 1px solid var(--paper-edge);
  border-radius: var(--radius);
  background: var(--paper-light);
  color: var(--blue-ink);
  font-size: 0.85rem;
  text-align: left;
  white-space: normal;
}
.offer:hover:enabled { border-color: var(--ink) }
.offer:disabled { opacity: 0.7 }
.offer.held { background: var(--blue-ink); color: #fff; opacity: 1 }
