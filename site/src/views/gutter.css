.thread {
  position: absolute;
  grid-column: 1 / 2;
  inset: .95rem 0 -.95rem auto;
  margin: 0;
  border: 1.5px solid;
  border-right: 0;
  border-radius: 3rem 0 0 3rem / 5rem 0 0 5rem;
  color: var(--blue);
  pointer-events: none;
}

.broken { border-style: dashed; color: var(--red) }

/* A dot marks the scene that tells, and an arrowhead the scene that needs to hear. */
.thread::before, .thread::after { content: ""; position: absolute; right: -5px; width: 7px; height: 7px; background: currentColor }
.thread::before { top: -4px; border-radius: 50% }
.thread::after { bottom: -4px; clip-path: polygon(0 0, 100% 50%, 0 100%) }
.upward { scale: 1 -1 }
