/* The glue and the count go under the scores, unless there's room between them in this font. */
.scoreboard {
  display: grid;
  grid-template: "yellow . white" "glue glue glue" "count count count" / 1fr auto 1fr;
  gap: 0 clamp(0.75rem, 5vw, 5rem);
  align-items: center;
  width: min(100%, 52rem);
  margin-inline: auto;
  padding: 0.6rem 1rem 0.4rem;
}

p { margin: 0; line-height: 1.25 }
small { color: var(--faint); font: 0.8rem var(--font-sans) }

.score p { color: var(--paper); font: 700 1.1rem/1.4 var(--font-heading) }
.score strong { font-size: 1.5rem }
.score.book-yellow { grid-area: yellow }
.score.book-white { grid-area: white; text-align: end }

.slots { display: flex; gap: 2% }
.book-white .slots { flex-direction: row-reverse }

.slots span {
  flex: 1;
  aspect-ratio: 5 / 6;
  border-radius: 1px 35% 1px 1px;
  background: var(--rule);
  transition: background 0.6s;
}

.slots .won { background: var(--paper) }

.glue { grid-area: glue; display: grid; font-size: 0.9rem; text-align: center }
.glue strong { color: var(--grip); font-size: 1.2rem }

.count { grid-area: count; font-size: 0.9rem; text-align: center }
.near { color: var(--snap); font-weight: 700 }

@container (width >= 16.5rem) {
  .score p { white-space: nowrap }
}

@container (width >= 35rem) {
  .scoreboard { grid-template-areas: "yellow glue white" "yellow count white" }
}

@media (max-width: 1050px), (min-width: 540px) and (max-width: 1100px) and (max-height: 500px) {
  .scoreboard { gap: 0 0.5rem; padding: 0.3rem 0.75rem 0 }
  .score p { font-size: 0.9rem }
  .score strong, .glue strong { font-size: 1.05rem }
  .glue, .count, small { font-size: 0.75rem }
  .slots span { max-width: 1rem }

  @container (width >= 21.5rem) {
    .scoreboard { grid-template-areas: "yellow glue white" "yellow count white" }
  }
}

@media (min-width: 540px) and (max-width: 1100px) and (max-height: 500px) {
  .scoreboard { padding-inline: clamp(0.25rem, 50cqw - 8.25rem, 0.75rem) }
  .glue { display: block }

  @container (width >= 16.5rem) {
    .scoreboard { grid-template-areas: "yellow count white" "glue glue glue" }
  }
}
