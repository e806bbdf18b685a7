section { min-height: 6.25rem }
h2 { margin: 0; color: var(--paper); font: 700 1.05rem/1.4 var(--font-heading) }
dl { display: grid; grid-template-columns: auto 1fr; gap: 0 0.5rem; margin: 0 }
dt, dd { margin: 0; color: var(--faint); font: inherit }
dd { text-align: end }
strong { color: var(--grip) }
p { margin: 0 }
.tearing { color: var(--tearing-text) }
