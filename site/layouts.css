/* The layouts, and when each applies. No other sheet asks about the window's size.

   wide      Over 1050 pixels wide. The scores are over the drawing, and the rest is in a panel.
   narrow    Up to 1050. It's the same, with a smaller scoreboard.
   upright   Up to 860. All is in one column. This also counts as `narrow`, and as `phone`.
   sideways  From 540 to 1100 wide and at most 500 high, in place of any of those. The drawing gets
             the whole height, and the scores join the panel. This also counts as `phone`.

   A media query can't be given a name, so `main` is a container that goes by its layout's names.
   Another sheet asks for one as in `@container sideways (width > 0)`.

   The window's size in pixels picks a layout, and the words in it are sized in rems, so that they
   grow with the browser's font. They wrap or scroll down, and never take the drawing's room. */
main {
  --layout: wide;
  container: var(--layout) / inline-size;
  display: grid;
  grid-template:
    "desk header" auto
    "desk report" auto
    "desk turn" auto
    "desk notes" 1fr / minmax(0, 1fr) var(--panel-width);

  /* In a large font, the panel still leaves half of the window for the drawing. */
  --panel-width: min(24.5rem, 50vw);

  /* The drawing is 900 units by 688, and a place that's too narrow for it slices off its sides.
     These are its greatest heights, as percentages of the place's width. The first holds in every
     layout, and leaves the middle 481 units, which just take in the straps and the flat of the
     pages. The second is for wide and narrow, and leaves 529, so the pages are seen to curve. */
  --tallest-drawing: 143;
  --roomy-drawing: 130;

  /* The drawing takes the height that the scoreboard and a rem of margin leave. It stops shrinking
     at 30rem, to keep its numbers readable, and the page scrolls instead. */
  --scoreboard-room: 5.75rem;
  --roomy-height: calc((100vw - var(--panel-width)) * var(--roomy-drawing) / 100);
  --board-height: max(30rem, min(100dvh - var(--scoreboard-room), var(--roomy-height)));

  /* The report of a damaged save has room for two lines. */
  --damage-height: 2.5rem;

  /* These are in the drawing's units, so they're made larger wherever the drawing is small. */
  --gauge-digits: 12px;
  --large-gauge-digits: 14.5px;
  --clamp-digits: 11px;
}

@media (max-width: 1050px) {
  main { --layout: narrow }
}

@media (max-width: 860px) {
  main {
    --layout: upright narrow phone;
    grid-template: "header" "report" "desk" "turn" "notes" 1fr / minmax(0, 1fr);

    /* The other room is for the header, the scores and the controls at their tallest, less the
       drawing's blank foot. Here the drawing stops shrinking at 20rem. */
    --other-room: 19.5rem;
    --full-height: min(var(--tallest-drawing) * 1vw, max(20rem, 100svh - var(--other-room)));
    --report-room: 0rem;
    --board-height: calc(var(--full-height) - var(--report-room));
    --controls-position: sticky;
  }

  /* The drawing makes room for a report, which would otherwise push its foot under the controls. */
  main:has(.damage) { --report-room: var(--damage-height) }

  /* The drawing is small on a phone, though not on a tablet. */
  @media (max-width: 600px), (max-height: 800px) {
    main { --gauge-digits: var(--large-gauge-digits) }
  }

  /* These are 360 by 320 pixels in the usual font, which is the least window that the page is made
     for. In less room for their font, the controls are so tall that they'd hide the drawing. */
  @media (width < 22.5em), (height < 20em) {
    main { --controls-position: static }
  }
}

/* This is a phone on its side. The scores and the controls come first beside the drawing, so that
   only the rest may need a scroll. */
@media (min-width: 540px) and (max-width: 1100px) and (max-height: 500px) {
  main {
    --layout: sideways phone;
    grid-template:
      "drawing report" auto
      "drawing scores" auto
      "drawing turn" auto
      "drawing header" auto
      "drawing notes" 1fr / minmax(0, 1fr) var(--panel-width);

    /* This is about half of the narrowest window here. It lets the drawing be 389 pixels high, and
       leaves the panel enough for the scoreboard's top row in the usual font. */
    --least-drawing-width: 272px;
    --panel-width: min(23rem, 100vw - var(--least-drawing-width));

    /* 320 pixels is the least height that the page is made for. */
    --board-height: max(320px, 100svh);
    --gauge-digits: var(--large-gauge-digits);
    --clamp-digits: 13px;
  }
}
