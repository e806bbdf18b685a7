/* The window's size in pixels picks a layout, and the words in it are sized in rems, so that they
   grow with the browser's font. They wrap or scroll down, and never take the drawing's room. */
main {
  --popover: #1b2f38;
  --secondary: var(--rule);
  --muted: var(--rule);
  --muted-foreground: var(--faint);
  --lamplight: radial-gradient(ellipse at center, #1f3943, var(--desk) 75%);
  --panel-width: min(24.5rem, 50vw);
  --damage-height: 2.5rem;
  --board-height: max(30rem, min(100dvh - 5.75rem, (100vw - var(--panel-width)) * 1.3));
  display: grid;
  grid-template:
    "desk header" auto
    "desk report" auto
    "desk turn" auto
    "desk notes" 1fr / minmax(0, 1fr) var(--panel-width);
  min-height: 100dvh;
  background: var(--panel);
  color: var(--chalk);
}

header { grid-area: header; padding: 1rem 1.25rem 0.75rem }
h1 { margin: 0; font: italic 700 1.7rem/1.15 var(--font-heading) }
header p { margin: 0.2rem 0 0; color: var(--faint); font-size: 0.8rem }

.desk {
  grid-area: desk;
  position: sticky;
  top: 0;
  align-self: start;
  display: grid;
  grid-template-columns: minmax(0, 1fr);
  align-content: center;
  min-height: 100dvh;
  overflow: clip;
  background: var(--lamplight);
}

.scores, .drawing { container-type: inline-size }
.report { grid-area: report; padding-inline: 1.25rem }
.turn { grid-area: turn; padding-inline: 1.25rem }

.notes {
  grid-area: notes;
  display: flex;
  flex-direction: column;
  padding: 0.75rem 1.25rem;
  font-size: 0.85rem;
}

.notes :global([role="tablist"]) { flex-wrap: wrap; row-gap: 0 }

@media (max-width: 860px) {
  main {
    /* The header, the scores and the controls at their tallest, less the drawing's blank foot. */
    --other-room: 19.5rem;
    --report-room: 0rem;
    --board-height: calc(min(143vw, max(20rem, 100svh - var(--other-room))) - var(--report-room));
    grid-template: "header" "report" "desk" "turn" "notes" 1fr / minmax(0, 1fr);
  }

  /* The drawing makes room for a report, which would otherwise push its foot under the controls. */
  main:has(:global(.damage)) { --report-room: var(--damage-height) }

  header { padding: 0.3rem 1rem 0.25rem }
  header p { display: none }
  h1 { font-size: 1.1rem }
  .report { padding: 0 }
  .desk { position: relative; min-height: 0 }
  .turn { position: sticky; bottom: 0; padding: 0 }
}

/* In a small window, a larger font makes the controls so tall that they'd hide the drawing. */
@media (width < 22.5em), (height < 20em) {
  .turn { position: static }
}

/* On a phone on its side, the drawing gets the whole height. The scores and the controls come first
   beside it, so that only the rest may need a scroll. The other sheets repeat this query. */
@media (min-width: 540px) and (max-width: 1100px) and (max-height: 500px) {
  main {
    --panel-width: min(23rem, 100vw - 272px);
    --board-height: max(320px, 100svh);
    grid-template:
      "drawing report" auto
      "drawing scores" auto
      "drawing turn" auto
      "drawing header" auto
      "drawing notes" 1fr / minmax(0, 1fr) var(--panel-width);
  }

  header { padding: 0.5rem 1rem 0 }
  header p { display: none }
  h1 { font-size: 1.1rem }
  .report { padding: 0 }
  .desk { display: contents }
  .scores { grid-area: scores }

  .drawing {
    grid-area: drawing;
    position: sticky;
    top: 0;
    align-self: start;
    display: grid;
    align-content: center;
    min-height: 100svh;
    overflow: clip;
    background: var(--lamplight);
  }

  .turn { position: static; padding: 0.4rem 0 0 }
  .notes { padding-inline: 1rem }
}
