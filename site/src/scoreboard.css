.scoreboard {
  display: grid;
  grid-template: "yellow . white" "glue glue glue" "count count count" / 1fr auto 1fr;
  gap: 0 0.5rem;
  align-items: center;
  width: min(100%, 52rem);
  margin-inline: auto;
  padding: 0.3rem 0.75rem 0;
}

/* The glue and the count go under the scores, as above, unless there's room between them in this
   font. At most one of these three applies. Each width is the scoreboard's own, and is about what
   its top row needs in that layout's type. Sideways, only the count goes between. */
@container wide (width >= 35rem) {
  .scoreboard { grid-template-areas: "yellow glue white" "yellow count white" }
}

@container narrow (width >= 21.5rem) {
  .scoreboard { grid-template-areas: "yellow glue white" "yellow count white" }
}

@container sideways (width >= 16.5rem) {
  .scoreboard { grid-template-areas: "yellow count white" "glue glue glue" }
}

p { margin: 0; line-height: 1.25 }
small { color: var(--faint); font: 0.75rem var(--font-sans) }

.score p { color: var(--paper); font: 700 0.9rem/1.4 var(--font-heading) }
.score strong { font-size: 1.05rem }
.score.book-yellow { grid-area: yellow }
.score.book-white { grid-area: white; text-align: end }

.slots { display: flex; gap: 2% }
.book-white .slots { flex-direction: row-reverse }

.slots span {
  flex: 1;
  max-width: 1rem;
  aspect-ratio: 5 / 6;
  border-radius: 1px 35% 1px 1px;
  background: var(--rule);
  transition: background 0.6s;
}

.slots .won { background: var(--paper) }

.glue { grid-area: glue; display: grid; font-size: 0.75rem; text-align: center }
.glue strong { color: var(--grip); font-size: 1.05rem }

.count { grid-area: count; font-size: 0.75rem; text-align: center }
.near { color: var(--snap); font-weight: 700 }

/* A score wraps only in less room than the least top row needs. */
@container (width >= 16.5rem) {
  .score p { white-space: nowrap }
}

@container wide (width > 0) {
  .scoreboard { gap: 0 clamp(0.75rem, 5vw, 5rem); padding: 0.6rem 1rem 0.4rem }
  .score p { font-size: 1.1rem }
  .score strong { font-size: 1.5rem }
  .slots span { max-width: none }
  .glue, .count { font-size: 0.9rem }
  .glue strong { font-size: 1.2rem }
  small { font-size: 0.8rem }
}

/* Each side's padding is half of what's left by the 16.5rem of the top row. */
@container sideways (width > 0) {
  .scoreboard { padding-inline: clamp(0.25rem, (100cqw - 16.5rem) / 2, 0.75rem) }
  .glue { display: block }
}
