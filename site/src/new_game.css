/* On a phone on its side, two columns keep the warning and the buttons in view. Those two share a
   row, which leaves three for the choices.

   Start must never open where New game was. Elsewhere New game is at the top of the page, and Start
   at the dialog's foot. Here New game may be at any height on the right, so Start is leftmost. */
@container sideways (width > 0) {
  .new-game { width: min(40rem, 100vw - 1rem); max-width: none; padding-block: 0.75rem }
  form { display: grid; grid-template-columns: 1fr 1fr; gap: 0.5rem 1rem }
  h2, p, footer { margin: 0 }
  h2 { grid-column: 1 / -1 }
  p { grid-area: 5 / 2; align-self: center }
  footer { grid-area: 5 / 1; flex-direction: row-reverse; justify-content: left; padding: 0; border: 0 }
  button { flex: none }
}
