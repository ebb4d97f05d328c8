@import "stet/look";

@palette { color: #2f5673; gray: warm; buttons: ink }

/* What's printed is in ink. A warning is in red pencil, and whatever is in hand is in blue. */
:root {
  --desk: #e4dac5;
  --paper: #fbf5e4;
  --ink: #2b241c;
  --faint: #6d6252;
  --red: #a8321f;
  --blue: #2f5673;
  --green: #3c6638;
  --font-sans: "Iowan Old Style", "Palatino Linotype", Palatino, Charter, Georgia, "Liberation Serif", serif;
  --font-heading: var(--font-sans);
  --font-size: 1rem;
  --radius: 3px;

  /* Across the paper come the gutter, the contents, each line's button, and the margin. */
  --gutter: 3.5rem;
  --tools: 2.4rem;
  --margin: 19rem;
}

/* A line that's scrolled to has to clear the bar. */
html { scroll-padding-block: 9.5rem 2rem }
html, body, .light { background: var(--desk); color: var(--ink) }
.light { --popover: #fffdf7; --card: #fffdf7; --secondary: #efe7d3; --accent: var(--desk) }
h1, h2, h3, p { margin: 0 }
h1, h2 { letter-spacing: 0 }

.desk {
  display: grid;
  grid-template-columns: minmax(0, 61rem) 21.5rem;
  justify-content: center;
  align-items: start;
  gap: 1.5rem;
  padding: 1.5rem 1.5rem 4rem;
}

.small-caps { font-size: .75rem; font-weight: 600; letter-spacing: .16em; text-transform: uppercase }
.time { font-variant-numeric: lining-nums tabular-nums; white-space: nowrap }

/* The row of dots that leads the eye to a time. */
.leader {
  flex: 1 0 1rem;
  height: 3px;
  background: radial-gradient(circle, #9d8f78 .9px, transparent 1.4px) right / 9px 3px repeat-x;
}

.index-card {
  display: grid;
  grid-template-columns: minmax(0, 1fr);
  gap: .8rem;
  padding: .5rem 1rem 1rem;
  background: var(--card);
  box-shadow: 0 1px 2px #4a3a1e44;
  font-size: .95rem;
  line-height: 1.3;
  overflow-wrap: anywhere;
}

.index-card > header { display: flex; align-items: center; min-height: 2.3rem; border-bottom: 1px solid #d9a79b }
.index-card > footer { display: flex; justify-content: space-between; margin: -.2rem -.5rem -.5rem }
.index-card h2 { flex: 1 }
.index-card label { gap: .2rem; margin: 0 }
.index-card :is(label .small-caps, label.small-caps, h3) { color: var(--faint); font-size: .68rem }

/* A title, with a time beside it if there is one. */
.fields { display: grid; grid-template-columns: minmax(0, 1fr) 5rem; gap: .5rem }
.fields input { width: 100%; min-width: 0 }
.fields > :is(:only-child, .advice) { grid-column: 1 / -1 }
.advice { margin-block: -.35rem -.6rem; color: var(--faint); font-size: .85rem; text-align: right }
.drop-zone > button { width: 100% }
.refusal { color: var(--red) }
.alert { flex-wrap: wrap }

@media (max-height: 30rem) {
  html { scroll-padding-top: 0 }
}

@media screen and (max-width: 78rem) {
  :root { --gutter: 2.75rem; --margin: 14rem }
  .desk { grid-template-columns: minmax(0, 1fr) 19rem }
}

@media screen and (max-width: 68rem) {
  .desk { grid-template-columns: minmax(0, 1fr) }

  /* The change list or the selected line's card covers the bottom of the window. */
  html:has(.change-list) { padding-bottom: 34dvh; scroll-padding-bottom: 36dvh }
  html:has(.selection) { padding-bottom: 45dvh; scroll-padding-bottom: 47dvh }
}

@media screen and (max-width: 46rem) {
  :root { --gutter: 1.5rem; --margin: 0rem }
  .desk { padding: 0 0 2rem }
}

@media print {
  :root { --gutter: 2.5rem; --tools: .5rem; --margin: 12rem }
  html, body, .light { background: none }
  .desk { display: block; padding: 0 }
  .light main.paper { background: none; box-shadow: none }
  .line { break-inside: avoid }
  .bar, .cards, .hint, .grip, .tool, .remedy, .caveat, .changed, .add-act { display: none !important }
  .leader { print-color-adjust: exact }

  /* A browser misplaces these once the contents run over more than one sheet. */
  .thread { display: none !important }
}
