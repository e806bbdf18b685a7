/* The panel takes what's left of the window, and scrolls within that. */
.panel { flex: 1; min-height: 16rem; margin: 0; padding: 0.5rem 0 0; contain: size; overflow-y: auto }
