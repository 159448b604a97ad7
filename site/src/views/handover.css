hgroup { display: grid; gap: 0.6rem }
.handover h2 { font-size: 1.35rem }
.lines { padding: 0.2rem 0.4rem 0.5rem 0.8rem; background: #fffdf6; box-shadow: 0 1px 4px #0004 }
.lines li { display: flex; align-items: center; border-bottom: 1px solid #b9cbe4 }
input { flex: 1; min-width: 0; padding-inline: 0.2rem; border: 0; background: none; box-shadow: none; color: var(--blue-ink); font-size: 1.05rem; font-style: italic }
.excess { flex: none; margin: 0; padding-inline: 0.4rem; font-size: 0.85rem }
.excess, .too-long { color: var(--red); font-weight: 700 }

.leaving { display: flex; gap: 1rem; align-items: center; justify-content: space-between; min-height: 3.6rem }
.leaving button { flex: none; font-size: 1.05rem }

.theory-fate { color: var(--blue-ink) }

.suggestions { display: flex; flex-wrap: wrap; gap: 0.3rem }
.suggestions h3 { flex: 1 1 100% }
.suggestions button {
  width: auto;
  max-width: 100%;
  padding: 0.2rem 0.6rem;
  border: 1px solid #a8946c;
  border-radius: var(--radius);
  background: var(--paper-light);
  font-size: 0.92rem;
  text-align: left;
  white-space: normal;
  overflow-wrap: anywhere;
}
.suggestions button:hover:enabled { border-color: var(--ink) }
.suggestions button[aria-pressed=true] { background: var(--blue-ink); color: #fff }
