.line {
  grid-column: 1 / -1;
  margin: 0;
  display: grid;
  grid-template-columns: var(--gutter) minmax(0, 1fr) var(--tools) var(--margin);
  align-items: start;
}

.entry {
  grid-area: 1 / 2;
  align-self: stretch;
  display: grid;
  grid-template-columns: minmax(0, 1fr);
  align-content: start;
  gap: 0;
  padding: .25rem .5rem;
  border-radius: 0;
  line-height: 1.3;
  cursor: grab;
  -webkit-user-select: none;
  user-select: none;
}

.entry:hover { background: #2f56730a }
.entry[aria-pressed=true], .held .entry { background: #2f56731c; box-shadow: inset 2px 0 var(--blue) }

/* A finger on the grip drags at once. Anywhere else it scrolls, unless it rests first. */
.grip { grid-area: 1 / 1; justify-self: end; z-index: 1; padding: .3rem .2rem; color: #8c7e68; cursor: grab; touch-action: none }
.is-scene .grip { grid-column: 2; justify-self: start; padding-inline: .4rem }
.is-act :is(.grip, .tool) { align-self: center }

@media (hover: hover) {
  .line:not(:hover) .grip { opacity: .25 }
}

.heading { display: flex; align-items: baseline; align-items: last baseline; gap: .55rem }
.title { overflow-wrap: anywhere }
.numeral { flex: none; color: var(--faint) }
.length { color: var(--faint); font-size: .85rem }
.start { font-size: 1.05rem }

.changed { flex: none; color: var(--blue); font-size: .62rem; letter-spacing: .09em; text-transform: uppercase }

.is-act { padding-top: 1.6rem }
.is-act .entry { border-bottom: 1px solid var(--ink) }
.is-act .title { font-size: 1.5rem }
.is-act .leader { visibility: hidden }

.is-sequence { padding-top: .7rem }
.is-sequence .numeral { min-width: .95rem }
.is-sequence :is(.title, .start) { font-size: 1.1rem; font-weight: 700 }

.is-scene .entry { padding-left: 2rem }
.is-scene .title { font-size: 1.08rem }

.gloss { display: block; color: var(--faint); font-size: .85rem; font-style: italic; overflow-wrap: anywhere }
.gloss > span { display: inline-block; margin-right: .5rem }
.gloss b { font-size: .62rem; font-style: normal; font-weight: 400; letter-spacing: .09em; text-transform: uppercase; white-space: nowrap }

.lifted :is(.heading, .gloss) { opacity: .45 }
.lifted .start { font-style: italic }
.lifted .changed { color: #06233b; font-weight: 700 }

.tool { grid-area: 1 / 3; display: grid; place-items: center; width: 2rem; height: 2rem; min-height: 0; border-radius: 50%; color: #8c7e68 }
.line:hover .tool, .tool:focus-visible { color: var(--blue) }
.tool:hover { background: #2f567318 }

@media (max-width: 46rem) {
  .changed { width: min-content }
}
