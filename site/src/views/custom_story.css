.story { gap: 0.4rem; min-height: 19.5rem; font-size: 0.97rem; line-height: 1.3 }
.story h2 { font-size: 1.2rem }
.truth { color: var(--blue-ink); font-weight: 700 }
.verdict {
  justify-self: end;
  margin-top: 0.4rem;
  padding: 0.15rem 0.6rem;
  border: 3px double;
  color: var(--faded-ink);
  font: 700 0.95rem var(--font-typed);
  text-transform: uppercase;
  rotate: -3deg;
}
.lucky, .wise { color: var(--green) }
.backward { color: var(--red) }
