.rope { stroke: #c9a36b; stroke-width: 12 }
.twist { stroke: #7d5c2e; stroke-width: 12; stroke-dasharray: 2.5 7 }
.board { fill: none; stroke: var(--cover); stroke-width: 9; stroke-linecap: round }
.spine { fill: var(--cover) }

.cover text {
  fill: #101c26;
  font-size: 14px;
  font-weight: 800;
  letter-spacing: 0.08em;
  text-transform: uppercase;
}

.book-yellow .curve { fill: url(#shading-yellow) }
.book-white .curve { fill: url(#shading-white) }
.paper { fill: var(--paper); transition: fill 0.6s }
.heading { fill: var(--ink); font: 700 14px var(--font-heading) }

.print {
  stroke: var(--ink);
  stroke-width: 1.5;
  stroke-dasharray: 13 2 6 2 1 2 1 2 9 6;
  opacity: 0.22;
}

/* A stolen page is taped in, in the color of the book that it came from. */
.tape { opacity: 0.85; transform-box: fill-box; transform-origin: center; rotate: 8deg }
.book-yellow .tape { fill: #5a9be0 }
.book-white .tape { fill: #e39b12 }

.rip { fill: none; stroke: var(--tearing); stroke-width: 3; stroke-linejoin: round }

.movable:hover .paper { stroke: white; stroke-width: 2 }
.leaf.held .paper { stroke: white; stroke-width: 3; filter: drop-shadow(0 0 7px var(--paper)) }
.latest .heading { text-decoration: underline }

/* In a pull the books shudder and then fly apart. A page that tears goes with the wrong one. */
.cover, .curve, .flat { --way: var(--side); transition: translate 0.5s ease-in-out }
.tearing .flat { --way: calc(-1 * var(--side)) }

:global(.pulling) :is(.cover, .curve, .flat) {
  translate: calc(var(--way) * 82px);
  transition: translate 0.3s 0.7s cubic-bezier(0.1, 1.3, 0.6, 1);
  animation: shudder 0.1s 7;
}

@keyframes shudder {
  50% { transform: translate(calc(var(--side) * 4px), 0.5px) }
}
