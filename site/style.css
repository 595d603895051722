@import "stet/look";

@palette { color: #1668a8; gray: cool }

:root {
  --font-heading: "Iowan Old Style", "Palatino Linotype", Charter, Georgia, "Liberation Serif", serif;
  --paper: #f6f8fa;
  --night: #07101f;
  --lamp: #ffd366;
  --mist: #a3b9d3;
  --glide: 0.7s cubic-bezier(0.3, 0, 0.1, 1);
  font-variant-numeric: tabular-nums;
}

@media (prefers-reduced-motion: reduce) {
  :root { --glide: 0s; }
}

/* The frame. On a wide screen the field book scrolls past the panel, which stays put. */
.page { --gutter: clamp(1rem, 6vw - 2.9rem, 3rem); background: var(--paper); }
main { display: grid; grid-template-columns: minmax(0, 1fr); align-content: start; gap: 2.25rem; padding: 0 var(--gutter) 5rem; }

@media screen and (min-width: 64rem) {
  .page { display: grid; grid-template: auto 1fr / minmax(42rem, 54fr) minmax(0, 46fr); }
  .page > aside { grid-area: 1 / 2 / span 2; }
}

@media screen and (width < 64rem) {
  main { padding-block: 1.25rem 11rem; }

  /* This keeps the keyboard's focus clear of the caption, which rides along the bottom. */
  html:has(:focus-visible) { scroll-padding-bottom: calc(35dvh + 3rem); }

  /* A whole table needs more of the window, and brings no caption of its own. */
  html:has(.ledger:focus):not(:has(.pinned)) { scroll-padding-bottom: 3rem; }
}

/* What the keyboard scrolls to has room for its focus ring. */
:focus-visible { scroll-margin: 6px; }

.eyebrow { color: var(--mist); font-size: 0.75rem; font-weight: 600; letter-spacing: 0.09em; text-transform: uppercase; }
svg .caption { fill: var(--mist); font-size: calc(12px * var(--lettering)); }

/* A stake has one color wherever it appears. */
.tint-0 { --tint: #b9e88f; }
.tint-1 { --tint: #6ff0cf; }
.tint-2 { --tint: #55b8ff; }
.tint-3 { --tint: #b9a5ff; }
.tint-4 { --tint: #ff9fd0; }
.tint-5 { --tint: #74e2f7; }
.tint-6 { --tint: #dcb0f5; }
.tint-7 { --tint: #93abff; }

.tag {
  display: inline-block;
  min-width: 2.6rem;
  min-height: 0;
  padding: 0.1rem 0.5rem;
  border: 0;
  border-radius: 1rem;
  color: var(--night);
  background: var(--tint);
  font-size: 0.8rem;
  font-weight: 700;
  text-align: center;
}

.tag.off { color: #526173; background: #e1e6ec; text-decoration: line-through; }

/* The sections of the field book, and their tables. */
main > section { display: grid; grid-template-columns: minmax(0, 1fr); gap: 0.7rem; }
main > section > header, .cluster { display: flex; align-items: center; gap: 0.5rem; }
main > section > header { flex-wrap: wrap; }
main h2 { margin: 0 auto 0 0; font: 500 1.45rem var(--font-heading); }
main h2 small { font: 0.85rem var(--font-sans); }
main h2[data-step]::before {
  content: attr(data-step);
  display: inline-block;
  width: 1.6rem;
  margin-inline-end: 0.6rem;
  border-radius: 50%;
  color: white;
  background: #12305a;
  font: 700 0.85rem / 1.6rem var(--font-sans);
  text-align: center;
  vertical-align: 0.2em;
}
main p { margin: 0; }
.note { color: var(--muted-foreground); font-size: 0.82rem; }
.caution { color: #a34a15; font-size: 0.85rem; }
.note svg { display: inline; vertical-align: -0.2em; }

.ledger { --row-background: white; --background: white; margin: 0; padding: 0; border: 1px solid var(--border); border-radius: 0.6rem; background: white; }
.ledger :is(td, th) { height: 2.4rem; padding: 0.25rem 0.4rem; }
.ledger :is(td, th):first-child { padding-inline-start: 0.8rem; }
.ledger :is(td, th):last-child { padding-inline-end: 0.8rem; }

.entry { width: 3.7rem; height: 1.75rem; min-height: 0; padding: 0 0.35rem; border-color: #c9d3de; text-align: end; }
.entry:placeholder-shown { border: 1px dashed #b4541b; }
.entry::placeholder { color: #a34a15; font-size: 0.78rem; font-style: italic; }

@media (max-width: 40rem) {
  .ledger :is(td, th) { padding-inline: 0.2rem; font-size: 0.8rem; }
  .ledger :is(td, th):first-child { padding-inline-start: 0.5rem; }
  .ledger :is(td, th):last-child { padding-inline-end: 0.5rem; }
  .ledger thead * { white-space: normal; font-size: 0.72rem; }
}

/* Figures that can be touched, and the light that they throw. */
.figure { display: inline-block; width: auto; min-height: 0; padding: 0.1em 0.25em; border-radius: 0.3rem; color: inherit; font: inherit; vertical-align: baseline; }
button.figure { text-decoration: underline dotted #4f8fc7 1.5px; text-underline-offset: 0.25em; cursor: pointer; }
.figure.absent { color: var(--muted-foreground); }
.figure, .entry { transition: background-color 0.15s, box-shadow 0.15s; }
:is(.figure, .entry).lit { border-color: #d79b12; color: #3b2900; background: #ffe9ad; }
.entry.lit { background: var(--lamp); box-shadow: 0 0 10px #ffc53d; }
.figure[aria-pressed="true"] { box-shadow: 0 0 0 2px #d79b12; }
