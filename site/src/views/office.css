.office { display: grid; gap: 0.75rem; margin: auto; padding: 0.75rem 1rem 1.5rem }

/* A short window gets a narrower desk, so that the responses stay in sight below the picture. */
.office { max-width: clamp(80rem, 39rem + (100dvh - 26rem) * 2.1, 96rem) }

main { display: grid; grid-template: "papers desk handbook" / 16.5rem minmax(0, 1fr) 19rem; gap: 0.75rem; align-items: start }
.desk, .papers { display: grid; grid-template-columns: minmax(0, 1fr); gap: 0.75rem; align-items: start; outline: none }
.desk { grid-area: desk; container-type: inline-size }
.papers { grid-area: papers }
.rules { grid-area: handbook }

/* When the words need more room than the window has, the picture gives up its own. Only when
   it has none left does the news scroll. */
.foreground { --room: max(100dvh - 4.75rem, 40rem); display: flex; flex-direction: column; gap: 0.75rem; max-height: var(--room) }
.foreground > :global(.report) { overflow-y: auto }
.window { flex-shrink: 100000; min-height: 4rem; aspect-ratio: 800 / 380 }
.window :global(.scene) { width: auto; max-width: 100%; height: 100%; margin: auto }

/* In a smaller window that may not be enough, and the trouble would spill under the note. There
   the picture gives up what it can, and then the page grows. A browser without calc-size sets no
   limit at all. */
@media (width < 80rem), (height < 50rem) {
  .foreground { --spare: calc(100cqw * 380 / 800 - 4rem); max-height: calc-size(max-content, max(var(--room), size - var(--spare))) }
}

@media (max-width: 72rem) {
  main { grid-template: "desk handbook" auto "papers handbook" 1fr / minmax(0, 1fr) 18rem }
  .papers { grid-template-columns: repeat(auto-fit, minmax(15rem, 1fr)) }
}

@media (max-width: 48rem) {
  .office { padding-inline: 0.6rem }
  .foreground { max-height: none }
  main { grid-template: "desk" "handbook" "papers" / minmax(0, 1fr) }
}
