@import "stet/look";

@palette { color: #b9791a; gray: warm }

:root {
  --font-serif: "Iowan Old Style", "Palatino Linotype", Palatino, Charter, Georgia, "Liberation Serif", serif;
  --font-sans: "Avenir Next", "Segoe UI", Roboto, "Liberation Sans", system-ui, sans-serif;
  --font-heading: var(--font-serif);
  --paper: light-dark(#f8f2e6, #0b121a);
  --ink: light-dark(#2a2420, #e6dfd2);
  --rubric: light-dark(#9a4a1c, #e8a765);

  /* The figures are dark in both themes. Brass is always a note as it's tuned, steel is what a
     keyboard plays, and coral is the gap between them. */
  --night: #142231;
  --deep-night: #0e1925;
  --hairline: #31455a;
  --ivory: #f4ecdb;
  --haze: #a9b8c8;
  --brass: #f2bb55;
  --steel: #8ec5f5;
  --coral: #ff8f7d;
  --bead: radial-gradient(circle at 35% 30%, #fff0c4, var(--brass) 45%, #b57a1c);
}

body { background: var(--paper); color: var(--ink); }

/* The essay */

.masthead {
  position: relative;
  isolation: isolate;
  padding: 2.25rem 1.25rem 2rem;
  background: var(--night);
  color: var(--ivory);
  text-align: center;
}

.masthead::before {
  content: "";
  position: absolute;
  inset: 0;
  z-index: -1;
  background: url(/star.svg) center / 72px;
  opacity: 0.4;
  mask-image: linear-gradient(90deg, #000, transparent 30% 70%, #000);
}

.masthead h1 { margin: 0; font-size: clamp(2.3rem, 6vw, 3.8rem); font-weight: 400; line-height: 1.05; }
.masthead em { color: var(--brass); }
.masthead p { margin-top: 0.6rem; font: 1.2rem/1.4 var(--font-serif); color: var(--haze); text-wrap: balance; }

.chapter { max-width: 62rem; margin: 0 auto; padding: 2rem 1.25rem 1.5rem; }
.chapter > :not(figure) { max-width: 41rem; margin: 0 auto 1rem; }
.chapter > p { font: 1.2rem/1.55 var(--font-serif); }
.chapter > h2 { font: 2rem/1.2 var(--font-serif); color: var(--rubric); break-after: avoid; }

/* What the figures share */

/* Stet's own buttons and table take their colors from these. */
.figure, .sound-bar {
  --muted: #1c2e41;
  --secondary: #263b52;
  --accent: #263b52;
  --muted-foreground: var(--haze);
  --border: var(--hairline);
}

.figure {
  --headroom: 0rem;
  display: grid;
  grid-template-columns: minmax(0, 1fr);
  gap: 1.4rem;
  margin: 1.6rem 0 2rem;
  padding: 1.4rem 1.75rem 1.75rem;
  border-radius: 16px;
  background: var(--night);
  color: var(--ivory);
  accent-color: var(--brass);
  font-variant-numeric: tabular-nums;
}

.figure :is(p, h3) { margin: 0; }
.figure figcaption { font-size: 0.95rem; color: var(--haze); }
.figure figcaption b { margin-right: 0.4em; color: var(--ivory); }
.verdict { font: 1.25rem/1.4 var(--font-serif); }
.small-title { font: 600 0.75rem/1.4 var(--font-sans); letter-spacing: 0.07em; text-transform: uppercase; color: var(--haze); }
.controls { display: flex; flex-wrap: wrap; align-items: end; gap: 1rem 1.5rem; }
.buttons { display: flex; flex-wrap: wrap; align-items: center; gap: 0.6rem; }
.panels { display: grid; grid-template-columns: repeat(auto-fit, minmax(min(17rem, 100%), 1fr)); gap: 1rem; }
.panel { display: grid; align-content: start; gap: 0.6rem; padding: 1rem; border-radius: 10px; background: var(--deep-night); }
.panel :is(tr, th, td) { --row-background: var(--deep-night); border-color: var(--hairline); background: var(--deep-night); }
.panel td { font-size: 1rem; }

/* Where notes can crowd, this is extra height for the lines to labels that have moved aside. */
:is(#build, #compare) .figure { --headroom: clamp(1rem, 5rem - 6.5vw, 2.25rem); }

@media (max-width: 40rem) {
  .masthead::before { opacity: 0.2; }
  .chapter > p, .verdict { font-size: 1.1rem; }
  .panel td { font-size: 0.875rem; white-space: normal; }
  .figure { margin-inline: -1.25rem; padding-inline: 0.9rem; border-radius: 0; }
}

/* A figure's marks are backgrounds, which the browser's own Print would leave out. A page may end
   between a figure's parts, but not across a drawing. */
.figure { print-color-adjust: exact; }
.figure > * { break-inside: avoid; }
