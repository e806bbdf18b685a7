.finale {
  position: absolute;
  inset: 0;
  display: grid;
  place-items: center;
  pointer-events: none;
  animation: fade 0.4s 4.6s forwards;
}

.stamp {
  display: grid;
  padding: 1rem 2rem 1.2rem;
  outline: 5px double var(--ink);
  outline-offset: -12px;
  background: var(--paper);
  box-shadow: 0 1rem 3rem black;
  color: var(--ink);
  text-align: center;
  rotate: -7deg;
  pointer-events: auto;
  transition: opacity 0.3s;
  animation: stamp 0.3s ease-in;
}

/* This uncovers the last position sooner. */
.stamp:hover { opacity: 0.08 }

strong { font: italic 700 clamp(2.5rem, 6vw, 4.5rem)/1.2 var(--font-heading) }
small { color: inherit; font-weight: 700 }

.scrap {
  position: absolute;
  top: -3rem;
  width: 1.3rem;
  height: 1.7rem;
  background: var(--paper);
  clip-path: polygon(0 0, 100% 0, 100% 80%, 75% 100%, 50% 82%, 25% 100%, 0 85%);
  animation-name: fall;
  animation-timing-function: ease-in;
}

@keyframes stamp {
  from { opacity: 0; scale: 2.5 }
}

@keyframes fade {
  to { opacity: 0 }
}

@keyframes fall {
  to { transform: translateY(120vh) rotate3d(1, 0.6, 1, 900deg) }
}
