.office { display: grid; gap: 0.75rem; margin: auto; padding: 0.75rem 1rem 1.5rem }

/* A short window gets a narrower desk, so that the responses stay in sight below the picture. The
   side columns and gaps take 39rem of the width, and the rest of the desk about 26rem of the height.
   The picture has what's left, and is about 2.1 times as wide as that. */
.office { max-width: clamp(80rem, 39rem + (100dvh - 26rem) * 2.1, 96rem) }

main { display: grid; grid-template: "papers desk handbook" / 16.5rem minmax(0, 1fr) 19rem; gap: 0.75rem; align-items: start }
.desk, .papers { display: grid; grid-template-columns: minmax(0, 1fr); gap: 0.75rem; align-items: start; outline: none }
.desk { grid-area: desk; container-type: inline-size }
.papers { grid-area: papers }
.rules { grid-area: handbook }

/* The foreground is the picture, the news and the trouble. When they're over its height limit,
   the picture gives up its room first. office.stet gives the picture's proportions. */
.foreground {
  /* 4.75rem is the masthead's 2.8rem, the gaps above and below it, and a little at the foot. */
  --room-in-window: max(100dvh - 4.75rem, 40rem);
  --least-picture: 4rem;
  --full-picture: calc(100cqw * var(--picture-height) / var(--picture-width));

  display: flex;
  flex-direction: column;
  gap: 0.75rem;
}

/* Shrinking is shared out by weight, and CSS has no "this one first". With a weight this large,
   the news loses nothing that shows until the picture is at its least. */
.window { flex-shrink: 100000; min-height: var(--least-picture); aspect-ratio: var(--picture-width) / var(--picture-height) }
.window :global(.scene) { width: auto; max-width: 100%; height: 100%; margin: auto }
.foreground > :global(.report) { overflow-y: auto }

/* In a large window, the limit is the window. If the least picture isn't enough, the news scrolls. */
@media (width >= 80rem) and (height >= 50rem) {
  .foreground { max-height: var(--room-in-window) }
}

/* In a smaller one, the limit is never less than all of the words and the least picture, so the page
   grows instead. A phone has no limit, and nor does a browser without calc-size. */
@media (48rem < width < 80rem), (width > 48rem) and (height < 50rem) {
  .foreground { max-height: calc-size(max-content, max(var(--room-in-window), size - var(--full-picture) + var(--least-picture))) }
}

@media (max-width: 72rem) {
  main { grid-template: "desk handbook" auto "papers handbook" 1fr / minmax(0, 1fr) 18rem }
  .papers { grid-template-columns: repeat(auto-fit, minmax(15rem, 1fr)) }
}

@media (max-width: 48rem) {
  .office { padding-inline: 0.6rem }
  main { grid-template: "desk" "handbook" "papers" / minmax(0, 1fr) }
}
