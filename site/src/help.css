.help { width: min(44rem, 100vw - 1rem); max-width: none }
h2, h3 { font-family: var(--font-heading); outline: none }
h2 { font-size: 1.6rem }
h3 { margin: 0.9rem 0 0; color: var(--grip); font-size: 1.1rem }
p, ul { margin: 0.2rem 0 0 }
li { margin: 0.1rem 0 }
