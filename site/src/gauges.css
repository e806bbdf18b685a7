text { font-size: var(--gauge-digits); font-variant-numeric: tabular-nums }

.tooth { fill: var(--grip) }
.tag { fill: #08332d; stroke: var(--grip); stroke-width: 1.5 }
.contact text { fill: white; font-weight: 700 }

.snap-mark, .threatened .tooth, .threatened .tag { fill: var(--snap) }
.threatened .tag { stroke: var(--panel) }
.contact.threatened text { fill: black }

.band { fill: var(--ink); stroke: var(--shade); transition: fill 0.2s }
.strap text { fill: var(--paper) }
.held { fill: white; font-weight: 700 }
.track, .strain { stroke: rgb(255 255 255 / 0.2); stroke-width: 3; stroke-linecap: round }
.strain { stroke: var(--grip) }
.tight .strain { stroke: #ff9d47 }

.tearing .band { fill: var(--tearing); stroke: var(--tearing-text) }
.tearing .strain { stroke: white }
.strap.tearing text { fill: white }
.explained .band { stroke: white; stroke-width: 2 }
