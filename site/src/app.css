/* The page's frame. site/layouts.css has its grid, and names the layouts. */
main {
  --popover: #1b2f38;
  --secondary: var(--rule);
  --muted: var(--rule);
  --muted-foreground: var(--faint);
  --lamplight: radial-gradient(ellipse at center, #1f3943, var(--desk) 75%);
  min-height: 100dvh;
  background: var(--panel);
  color: var(--chalk);
}

header { grid-area: header; padding: 1rem 1.25rem 0.75rem }
h1 { margin: 0; font: italic 700 1.7rem/1.15 var(--font-heading) }
header p { margin: 0.2rem 0 0; color: var(--faint); font-size: 0.8rem }

.desk {
  grid-area: desk;
  position: sticky;
  top: 0;
  align-self: start;
  display: grid;
  grid-template-columns: minmax(0, 1fr);
  align-content: center;
  min-height: 100dvh;
  overflow: clip;
  background: var(--lamplight);
}

/* The scoreboard and the board each fit themselves to the width that they're given. */
.scores { container: var(--layout) / inline-size }
.drawing { container-type: inline-size }

.report { grid-area: report; padding-inline: 1.25rem }
.turn { grid-area: turn; padding-inline: 1.25rem }

.notes {
  grid-area: notes;
  display: flex;
  flex-direction: column;
  padding: 0.75rem 1.25rem;
  font-size: 0.85rem;
}

.notes :global([role="tablist"]) { flex-wrap: wrap; row-gap: 0 }

@container phone (width > 0) {
  header p { display: none }
  h1 { font-size: 1.1rem }
  .report { padding: 0 }
}

@container upright (width > 0) {
  header { padding: 0.3rem 1rem 0.25rem }
  .desk { position: relative; min-height: 0 }
  .turn { position: var(--controls-position); bottom: 0; padding: 0 }
}

@container sideways (width > 0) {
  header { padding: 0.5rem 1rem 0 }
  .desk { display: contents }
  .scores { grid-area: scores }

  .drawing {
    grid-area: drawing;
    position: sticky;
    top: 0;
    align-self: start;
    display: grid;
    align-content: center;
    min-height: 100svh;
    overflow: clip;
    background: var(--lamplight);
  }

  .turn { padding: 0.4rem 0 0 }
  .notes { padding-inline: 1rem }
}
