@import "stet/look";

@palette { color: #2f5673; gray: warm; buttons: ink }

/* What's printed is in ink. A warning is in red pencil, and whatever is in hand is in blue. */
:root {
  --desk: #e4dac5;
  --paper: #fbf5e4;
  --ink: #2b241c;
  --faint: #6d6252;
  --rule: #d8cbb0;
  --red: #a8321f;
  --blue: #2f5673;
  --green: #3c6638;
  --font-sans: "Iowan Old Style", "Palatino Linotype", Palatino, Charter, Georgia, "Liberation Serif", serif;
  --font-heading: var(--font-sans);
  --font-size: 1rem;
  --radius: 3px;

  /* Across the paper come the gutter, the contents, each line's button, and the margin. */
  --gutter: 3.5rem;
  --tools: 2.4rem;
  --margin: 19rem;
}

/* A line that's scrolled to has to clear the bar. */
html { scroll-padding-block: 9.5rem 2rem }
body, .light { background: var(--desk); color: var(--ink) }
h1, h2, h3, p { margin: 0 }
h1, h2 { letter-spacing: 0 }

.desk {
  display: grid;
  grid-template-columns: minmax(0, 60rem);
  justify-content: center;
  align-items: start;
  gap: 1.5rem;
  padding: 1.5rem 1.5rem 4rem;
}

.small-caps { font-size: .75rem; font-weight: 600; letter-spacing: .16em; text-transform: uppercase }
.time { font-variant-numeric: lining-nums tabular-nums; white-space: nowrap }

/* The row of dots that leads the eye to a time. */
.leader {
  flex: 1 0 1rem;
  height: 3px;
  background: radial-gradient(circle, #9d8f78 .9px, transparent 1.4px) right / 9px 3px repeat-x;
}

@media screen and (max-width: 46rem) {
  :root { --gutter: 1.5rem; --margin: 0rem }
  .desk { padding: 0 0 2rem }
}
