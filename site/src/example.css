figure { margin: 0.75rem 0 0; padding: 0.75rem; border-radius: 8px; background: var(--desk); text-align: center }
svg { display: block; width: min(100%, 30rem); margin-inline: auto }
