.office { display: grid; gap: 0.75rem; margin: auto; padding: 0.75rem 1rem 1.5rem }

/* A short window gets a narrower desk, so that the responses stay in sight below the picture. */
.office { max-width: clamp(80rem, 39rem + (100dvh - 26rem) * 2.1, 96rem) }

main { display: grid; grid-template: "papers desk handbook" / 16.5rem minmax(0, 1fr) 19rem; gap: 0.75rem; align-items: start }
.desk, .papers { display: grid; grid-template-columns: minmax(0, 1fr); gap: 0.75rem; align-items: start; outline: none }
.desk { grid-area: desk }
.papers { grid-area: papers }
.rules { grid-area: handbook }

@media (max-width: 72rem) {
  main { grid-template: "desk handbook" auto "papers handbook" 1fr / minmax(0, 1fr) 18rem }
  .papers { grid-template-columns: repeat(auto-fit, minmax(15rem, 1fr)) }
}

@media (max-width: 48rem) {
  .office { padding-inline: 0.6rem }
  main { grid-template: "desk" "handbook" "papers" / minmax(0, 1fr) }
}
