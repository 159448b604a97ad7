.letter {
  margin: 0;
  padding: 0.7rem 0.9rem 0.5rem;
  background: #fffdf6;
  color: var(--blue-ink);
  box-shadow: 0 1px 4px #0005;
  font-style: italic;
  rotate: -1deg;
}
li { padding: 0.25em 0; border-bottom: 1px solid #b9cbe4; line-height: 1.25; white-space: pre-wrap; overflow-wrap: anywhere }
figcaption { margin-top: 0.4rem; color: var(--faded-ink); font-size: 0.85rem; text-align: right }

.welcome { display: grid; gap: 0.5rem; text-align: center }
.welcome h2 { font-size: 1.9rem }
.welcome .letter { margin: 0.8rem 0; font-size: 1.25rem; text-align: left; animation: land 0.7s ease-out }
.welcome button { justify-self: center; padding-inline: 2rem; font-size: 1.1rem }

@keyframes land { from { opacity: 0; translate: 0 -2rem; rotate: 5deg } }
