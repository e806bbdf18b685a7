@import "stet/look";
@import "./layouts.css";

@palette { color: #f7d046; gray: cool }

:root {
  --font-heading: "Iowan Old Style", "Palatino Linotype", Palatino, Georgia, serif;
  --desk: #14232a;
  --panel: #0e191f;
  --rule: #2b414b;
  --chalk: #f1f4f2;
  --faint: #a3b6bd;
  --tearing: #d3301f;
  --tearing-text: #ff9a8a;
  --grip: #63dcc0;
  --snap: #ff9ff0;
}

body { background: var(--desk); color: var(--chalk) }
text, tspan { text-anchor: middle; dominant-baseline: central }

/* Whatever belongs to a book takes its colors from one of these. */
.book-yellow { --side: -1; --paper: #f7d046; --shade: #c29a1f; --cover: #e39b12; --ink: #33270a }
.book-white { --side: 1; --paper: #e9f0f6; --shade: #9fb3c6; --cover: #5a9be0; --ink: #16304d }

@media (prefers-reduced-motion: reduce) {
  * { animation: none !important; transition: none !important }
}
