/* The box is never wider than the drawing, which layout.stet makes 900 units by 688, so its height
   alone sets the scale. In a narrow place the drawing's sides are sliced off, and the limit on its
   height stops that short of the straps. */
svg {
  display: block;
  width: min(100%, var(--board-height) * 900 / 688);
  height: var(--board-height);
  max-height: calc(var(--tallest-drawing) * 1cqw);
  margin-inline: auto;
  overflow: visible;
  touch-action: pan-y pinch-zoom;
  user-select: none;
  -webkit-user-select: none;
}

.movable { cursor: grab }
.gauges { pointer-events: none; transition: opacity 0.3s 0.4s }
.pulling .gauges { opacity: 0; transition: opacity 0.1s 0.65s }

/* The numbers wait for the pages to reach their new rows. */
.riffling .gauges { animation: appear 0.3s 0.45s backwards }

@keyframes appear {
  from { opacity: 0 }
}
