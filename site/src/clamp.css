.clamp, .pressure { transition: translate 0.25s ease-out, opacity 0.3s 0.4s }
.outline, .frame { fill: none; stroke-linecap: round; stroke-linejoin: round }
.outline { stroke: var(--panel); stroke-width: 12 }
.frame { stroke: var(--cover); stroke-width: 7 }
.knob { fill: var(--cover); stroke: var(--panel); stroke-width: 2.5 }
text { fill: black; font-size: var(--clamp-digits); font-weight: 800 }
.pressure { fill: var(--grip); opacity: 0.13 }
.movable:hover .knob, .held .knob, .held .outline { stroke: white }

:global(.pulling) :is(.clamp, .pressure) { opacity: 0; transition: opacity 0.1s 0.65s }
