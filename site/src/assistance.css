p { margin: 0 0 0.4rem; font-size: 0.75rem }

.tip {
  display: grid;
  grid-template-columns: 1fr auto;
  gap: 0 0.5rem;
  width: 100%;
  margin-bottom: 0.35rem;
  padding: 0.4rem 0.7rem;
  border: 1px solid var(--rule);
  border-radius: 8px;
  line-height: 1.35;
  text-align: start;
}

.tip:hover, .tip[aria-pressed="true"] { border-color: var(--grip) }
.outcome { color: var(--faint) }
.good { color: var(--grip); font-weight: 700 }

small { grid-column: 1 / -1; color: var(--faint); font-size: 0.78rem; line-height: inherit }
small::before { content: "▬ " / ""; color: var(--paper) }
