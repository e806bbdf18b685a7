.clamp, .pressure { transition: translate 0.25s ease-out }
.outline, .frame { fill: none; stroke-linecap: round; stroke-linejoin: round }
.outline { stroke: var(--panel); stroke-width: 12 }
.frame { stroke: var(--cover); stroke-width: 7 }
.knob { fill: var(--cover); stroke: var(--panel); stroke-width: 2.5 }
text { fill: #101c26; font-size: 11px; font-weight: 800 }
.pressure { fill: var(--grip); opacity: 0.13 }
.movable:hover .knob, .held .knob, .held .outline { stroke: white }
