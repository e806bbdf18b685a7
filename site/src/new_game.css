/* On a phone on its side, two columns keep the warning and the buttons in view. */
@media (min-width: 540px) and (max-width: 1100px) and (max-height: 500px) {
  .new-game { width: min(40rem, 100vw - 1rem); max-width: none; padding-block: 1rem }
  form { display: grid; grid-template-columns: 1fr 1fr; gap: 0.6rem 1rem }
  h2, p, footer { grid-column: 1 / -1; margin: 0 }
}
