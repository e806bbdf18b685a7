ol { margin: 0; padding-inline-start: 2rem; color: var(--faint) }
li { margin: 0; padding-block: 0.15rem }
li::marker { color: var(--paper); font-weight: 700 }
.pull, .snap { color: var(--chalk); font-weight: 600 }
