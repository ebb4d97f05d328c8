.paper {
  position: relative;
  padding-block: 2.25rem 3rem;
  background: var(--paper);
  box-shadow: 0 1px 2px #4a3a1e33, 0 10px 30px #4a3a1e22;
}

header, .finis { margin-inline: var(--gutter) calc(var(--tools) + var(--margin)) }
header { display: grid; gap: .5rem; text-align: center }
header p { color: var(--faint) }
h1 { font-size: 2.4rem; font-weight: 400; line-height: 1.15; overflow-wrap: anywhere }

.hint {
  position: absolute;
  top: 2.5rem;
  right: 0;
  width: var(--margin);
  padding-inline: .75rem 1.75rem;
  color: var(--blue);
  font-size: .95rem;
  font-style: italic;
  line-height: 1.3;
  rotate: -1.5deg;
}

ol {
  position: relative;
  display: grid;
  grid-template-columns: var(--gutter) minmax(0, 1fr);
  margin: 0;
  padding: 0;
  list-style: none;
  outline: none;
}

.finis { display: flex; align-items: baseline; gap: .6rem; padding: 2rem .5rem 0; font-size: 1.1rem }
.add-act { margin: 1.25rem var(--gutter) 0; color: var(--faint) }

.dragging { overflow-anchor: none }
.dragging, .dragging :global(*) { cursor: grabbing }

.slip {
  position: fixed;
  z-index: 5;
  max-width: 20rem;
  padding: .2rem .7rem;
  overflow: hidden;
  border-radius: var(--radius);
  background: var(--blue);
  box-shadow: 0 4px 12px #2b241c44;
  color: var(--paper);
  text-overflow: ellipsis;
  white-space: nowrap;
  transform: translate(1rem, -130%) rotate(-1.5deg);
  pointer-events: none;
}

@media screen and (max-width: 46rem) {
  .paper { padding-top: 1.5rem }
  header { margin-inline: var(--gutter) }
  .hint { position: static; width: auto; padding: .75rem var(--gutter) 0; text-align: center; rotate: none }
}
