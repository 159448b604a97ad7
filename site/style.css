@import "stet/look";

@palette { color: #a5301f; gray: warm }

:root {
  --radius: 5px;
  --font-sans: "Iowan Old Style", "Palatino Linotype", Palatino, Georgia, "Liberation Serif", serif;
  --font-heading: var(--font-sans);
  --font-typed: "Courier Prime", "Courier New", "Liberation Mono", monospace;
  --font-size: 16px;

  --enamel: #14292b;
  --enamel-light: #21403f;
  --paper: #f6edd9;
  --paper-light: #fffaee;
  --paper-edge: #d9c9a5;
  --ink: #2a2219;
  --faded-ink: #685a45;
  --blue-ink: #1f3a6e;
  --brass: #e2b95c;
  --red: #a5301f;
  --green: #27653f;
}

.page {
  min-height: 100dvh;
  background: radial-gradient(120% 80% at 50% 0, var(--enamel-light), var(--enamel)) fixed var(--enamel);
  color: var(--paper);
}

html { background: var(--enamel) }

h1, h2, h3, p { margin: 0 }

.paper {
  display: grid;
  grid-template-columns: minmax(0, 1fr);
  gap: 0.6rem;
  align-content: start;
  padding: 0.9rem 1rem;
  border-radius: var(--radius);
  background: var(--paper);
  color: var(--ink);
  box-shadow: 0 2px 10px #0006;
}

/* A small heading, as on a printed form. */
.caption {
  color: var(--faded-ink);
  font-size: 0.75rem;
  font-weight: 700;
  letter-spacing: 0.12em;
  text-transform: uppercase;
}

.aside { color: var(--faded-ink); font-size: 0.9rem; line-height: 1.3 }
.bare { margin: 0; padding: 0; list-style: none }
.bare > li { margin: 0 }

@media (prefers-reduced-motion: reduce) {
  *, ::before, ::after { animation: none !important; transition: none !important }
}

dialog { background: var(--paper); color: var(--ink) }
dialog::backdrop { background: #0b1718cc }
.toast { color: var(--ink) }

/* The look's plain buttons are gray, which is cold against the paper. */
.paper button.small:not(.ghost, [aria-pressed=true]) { border: 1px solid var(--paper-edge); background: var(--paper-light) }
.paper button.small:not(.ghost):enabled:hover { border-color: var(--ink) }

.on-enamel { border: 1px solid #f6edd955; background: none; color: var(--paper) }
.on-enamel:hover { background: #f6edd922 }
