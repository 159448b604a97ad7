.title { display: grid; gap: 1.25rem; align-content: center; max-width: 56rem; min-height: 100dvh; margin: auto; padding: 1.25rem }
hgroup { text-align: center }
h1 { color: var(--paper); font-size: clamp(2.2rem, 7vw, 3.8rem); line-height: 1.1 }
h1 em { color: #ff7a5c }
.dates { color: var(--brass); font-size: 0.85rem; letter-spacing: 0.2em; text-transform: uppercase }
.unreadable { justify-self: center; padding: 0.5rem 1rem; border-left: 4px solid var(--red); border-radius: var(--radius); background: var(--paper); color: var(--ink) }
.pitch { display: flex; flex-wrap: wrap; gap: 1rem 2.5rem; align-items: center; justify-content: center }
.pitch > p { flex: 1 1 22rem; font-size: 1.2rem; line-height: 1.4 }
.pitch strong { display: block; color: var(--brass) }
form { display: grid; gap: 0.4rem; justify-items: center; width: 16rem }
form button { width: 100%; height: 3rem; font-size: 1.2rem }
label { display: flex; gap: 0.5rem; align-items: center; color: var(--paper) }
input { width: 5rem; color: var(--ink); background: var(--paper); text-align: center }
small { margin: 0; color: var(--paper); opacity: 0.8 }
