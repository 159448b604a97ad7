nav { display: flex; gap: 0.4rem }
.help { width: 42rem; max-width: calc(100vw - 2rem) }
.rules { display: grid; gap: 0.6rem; line-height: 1.3 }
h2 { outline: none }
.rules button { justify-self: end }
