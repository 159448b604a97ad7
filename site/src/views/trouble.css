.trouble { gap: 0.45rem }
header { display: flex; flex-wrap: wrap; gap: 0.3rem 1rem; align-items: center; justify-content: space-between }
h2 { font-size: 1.35rem }
.telling { font-style: italic }

.valve-switch {
  display: flex;
  gap: 0.5rem;
  align-items: center;
  padding: 0.25rem 0.8rem 0.25rem 0.5rem;
  border: 1px dashed var(--red);
  border-radius: 2rem;
  color: var(--red);
  font-size: 0.95rem;
  font-weight: 700;
  cursor: pointer;
}
.valve-switch.on { border-style: solid; background: #f8d9c8 }

.responses { display: grid; grid-template-columns: repeat(auto-fit, minmax(11rem, 1fr)); gap: 0.6rem; transition: opacity 0.25s }
.settling { opacity: 0.35 }
.response {
  display: grid;
  gap: 0.15rem;
  align-content: start;
  justify-content: stretch;
  padding: 0.6rem 0.7rem;
  border: 1px solid #a8946c;
  border-bottom-width: 3px;
  border-radius: var(--radius);
  background: var(--paper-light);
  text-align: left;
  white-space: normal;
  cursor: pointer;
}
.response:hover { border-color: var(--ink); background: #fff }
strong { display: flex; gap: 0.4rem; align-items: center; font-size: 1.05rem; line-height: 1.2 }
small { font-size: 0.82rem; line-height: 1.2 }
.shared { display: flex; flex-wrap: wrap; gap: 0 0.7rem }
.defies { color: var(--faded-ink); font-style: italic }
.forecasts { color: var(--blue-ink); font-weight: 700 }
.short { color: var(--red); font-weight: 700 }
.trial { padding: 0.3rem 0.6rem; border-left: 3px solid var(--blue-ink); background: #e4e6e6; color: var(--blue-ink); font-size: 0.92rem }
