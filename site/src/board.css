/* The box is never wider than the drawing, so its height alone sets the scale. */
svg {
  display: block;
  width: min(100%, var(--board-height) * 900 / 688);
  height: var(--board-height);
  margin-inline: auto;
  overflow: visible;
  touch-action: pan-y pinch-zoom;
  user-select: none;
  -webkit-user-select: none;
}

.movable { cursor: grab }
.gauges { pointer-events: none; transition: opacity 0.3s 0.4s }
.pulling .gauges { opacity: 0; transition: opacity 0.1s 0.65s }

/* The numbers wait for the pages to reach their new rows. */
.riffling .gauges { animation: appear 0.3s 0.45s backwards }

@keyframes appear {
  from { opacity: 0 }
}
