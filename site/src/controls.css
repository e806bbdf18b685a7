/* Every stage of a turn gets the same room, so that nothing below it jumps. */
section {
  display: grid;
  gap: 0.5rem;
  align-content: space-between;
  min-height: 15rem;
  padding: 0.9rem 1rem 1rem;
  border-top: 4px solid var(--paper);
  border-radius: 4px 4px 10px 10px;
  background: #1b2f38;
  outline: none;
}

h2 { margin: 0; color: var(--paper); font: 700 1.25rem/1.2 var(--font-heading) }
p { margin: 0 }
.prompt { color: var(--faint) }

.buttons { display: flex; flex-wrap: wrap; gap: 0.5rem }
.segmented { display: flex; flex-wrap: wrap; width: 100% }
button { flex: 1 }

.forecast strong { padding: 0.15em 0.45em; border-radius: 5px; background: var(--rule); white-space: nowrap }
.forecast .gain { background: var(--grip); color: var(--panel) }
.forecast .loss { background: var(--tearing); color: white }

.news { min-height: 2.7em; color: var(--faint); font-size: 0.85rem; line-height: 1.35 }
.heave { margin-bottom: 3.5rem; font-size: 3rem; font-style: italic; text-align: center }

@container phone (width > 0) {
  section { gap: 0.3rem; min-height: 10.5rem; padding: 0.5rem 1rem; border-radius: 0 }
  section:has(:global(#confirm)) .news { display: none }
  hgroup { display: flex; flex-wrap: wrap; gap: 0 0.5rem; align-items: baseline }
  h2 { font-size: 1.1rem }
  .news, .prompt { font-size: 0.8rem; line-height: 1.25 }
  .forecast { font-size: 0.9rem }
  .heave { margin-bottom: 1.5rem }
}
