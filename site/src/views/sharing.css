.by-hand { display: grid; gap: 0.75rem }
.by-hand button { justify-self: end }
textarea { min-height: 0; background: var(--paper-light); color: var(--ink); font-family: var(--font-typed); resize: none }
