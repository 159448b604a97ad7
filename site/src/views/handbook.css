section { outline: none }
.custom { display: grid; gap: 0.2rem; padding: 0.6rem 0; border-top: 1px solid var(--paper-edge); animation: inked 1.5s; --tone: #6f6249 }
.custom:last-child { padding-bottom: 0 }
.habit { --tone: #8a5d0b }
.ritual { --tone: var(--red) }
h3 { display: flex; gap: 0.4rem; align-items: center; font-size: 1.02rem; line-height: 1.2 }
.hunch h3 { font-weight: 400; font-style: italic }
.ritual h3 { color: var(--red); font-variant: small-caps }
.ceremony { color: var(--red); font-size: 0.88rem; font-style: italic; line-height: 1.2 }

.standing { display: flex; justify-content: space-between; align-items: baseline; color: var(--faded-ink); font-size: 0.82rem }
.stage { color: var(--tone); font-size: 0.72rem; letter-spacing: 0.08em; text-transform: uppercase }
.bar { height: 4px; margin-top: -0.2rem; background: var(--paper-edge) }
.bar div { height: 100%; background: var(--tone); transition: width 0.8s }

.choices { display: flex; gap: 0.3rem; margin-top: 0.2rem }
.choices button { flex: 1; min-height: 1.7rem; padding-block: 0 }
.choices [aria-pressed=true] { background: var(--blue-ink); color: #fff }

@keyframes inked { from { background: #f7d784 } }
