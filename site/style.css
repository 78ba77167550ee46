@import "stet/look";

@palette { color: #17666a; gray: warm }

/* These match the canvas's inks, in src/picture/inks.stet. */
:root {
  --paper: #efe3c0;
  --black: #1d2122;
  --teal: #17666a;
  --ochre: #a86a14;
  --red: #b5361c;
  --faint: #5f5743;
  --border: #c9b98e;
  --radius: 2px;
  --font-sans: "Iowan Old Style", "Palatino Linotype", Palatino, Georgia, "Liberation Serif", serif;
  --font-heading: var(--font-sans);

  /* The type grows with a large window, as the figure does. */
  font-size: clamp(100%, min(1.05vw, 1.85vh), 150%);
}

/* The paper has browned toward its edges, and is a little foxed. */
.leaf {
  color: var(--black);
  background:
    radial-gradient(circle at 71% 88%, #a8741f22, transparent 2.2rem),
    radial-gradient(circle at 6% 17%, #a8741f1f, transparent 1.1rem),
    radial-gradient(circle at 93% 4%, #a8741f1c, transparent 3rem),
    linear-gradient(to right, #6b4a1640, transparent 2.2rem),
    radial-gradient(ellipse at 45% 45%, transparent 55%, #b98a3538),
    var(--paper);
  display: grid;
  grid-template: auto minmax(0, 1fr) / minmax(0, 1fr) 17rem;
  gap: 0.75rem 1.5rem;
  height: 100dvh;
  min-height: 36rem;
  padding: 0.9rem 1.5rem 1rem 2.25rem;
}

.leaf > header {
  grid-column: 1 / -1;
  display: grid;
  grid-template-columns: 1fr auto 1fr;
  align-items: baseline;
  gap: 1rem;

  h1 { margin: 0; font-size: 1.6rem; font-weight: 400; font-style: italic; letter-spacing: 0 }
  p { font-size: 0.72rem; letter-spacing: 0.14em; text-transform: uppercase }
  p:last-child { text-align: end }
}

figure {
  display: grid;
  grid-template: minmax(0, 1fr) auto / minmax(0, 1fr);
  gap: 0.75rem;
  margin: 0;
}

.plate {
  display: grid;
  grid-template: minmax(0, 1fr) auto / minmax(0, 1fr);
  border: 1px solid var(--black);
  outline: 2px solid var(--black);
  outline-offset: 2px;
  scroll-margin: 6px;
}

.sky { position: relative }
canvas { position: absolute; inset: 0; width: 100%; height: 100%; touch-action: none }

/* A high-contrast theme takes the page's paper away, and black birds need it. */
@media (forced-colors: active) {
  .sky { forced-color-adjust: none; background: var(--paper) }
}

/* This keeps room for the commentary's two lines, so that the sky doesn't jump. */
.foot {
  display: flex;
  flex-wrap: wrap;
  align-items: center;
  gap: 0.25rem 0.35rem;
  min-height: 2.8rem;
  padding: 0.25rem 0.5rem;
  border-top: 1px solid var(--black);
}

.saddle, .corner { display: flex; gap: 0.35rem }
.corner { margin-left: auto }

button, select {
  min-height: 1.9rem;
  height: auto;
  padding-block: 0.15rem;
  border: 1px solid var(--black);
  background-color: var(--paper);
  box-shadow: none;
  color: var(--black);
  font-size: 0.9rem;
  font-weight: 400;
}

button { padding-inline: 0.6rem }
button:hover:enabled { background-color: #fbf3da }
button:disabled { opacity: 1; border-color: #a99d7c; color: #857a5e }

h2 { margin: 0; font-size: 0.72rem; letter-spacing: 0.14em; text-transform: uppercase }

dialog { border: 3px double var(--black); background: var(--paper); color: var(--black) }
dialog.confirm h2 { margin-bottom: 1rem }
dialog dl { margin-block: 1rem }

aside { display: grid; align-content: start; gap: 1rem; overflow-y: auto; margin: -3px -4px; padding: 0 4px }
aside h2 { display: flex; justify-content: space-between; padding-top: 0.3rem; border-top: 2px solid var(--black) }
aside h2 span { color: var(--faint); font-weight: 400; letter-spacing: 0.06em }

.back-matter { display: grid; align-content: start; gap: 0.6rem }

/* If there's room, the controls stay put while a long almanac is scrolled. */
@media (width > 56rem) and (height >= 42rem) {
  aside { grid-template-rows: auto minmax(0, 1fr); gap: 0 }
  .apparatus { padding-bottom: 1rem; border-bottom: 2px solid var(--black) }
  .questions h2 { border-top: 0 }
  .back-matter { overflow-y: auto; margin-inline: -4px; padding: 0 4px 4px }
}

.apparatus { display: grid; gap: 0.55rem }
.apparatus label { row-gap: 0.15rem; font-size: 0.95rem; font-weight: 400 }
.note { margin: 0.15rem 0 0; color: var(--faint); font-size: 0.85rem; font-style: italic; line-height: 1.25 }
.retracing { color: var(--red) }
.notice { margin: 0.3rem 0 0; color: var(--red); font-size: 0.85rem; line-height: 1.25 }

/* This keeps room for a second line, so that the controls below don't jump. */
.leading .note, .tally { min-height: 2lh }

.choices { display: flex; align-items: center; gap: 0.4rem; font-size: 0.95rem }
.choices select { flex: 1; width: 0 }
.choices button { flex: auto }
.choices .lead-weaver[aria-pressed="true"]:enabled { background-color: #e6ac42 }
.choices .lead-cowherd[aria-pressed="true"]:enabled { background-color: var(--teal); color: #fffbec }

.meeting { width: 100% }
.meeting:enabled { background-color: var(--black); color: var(--paper) }
.meeting:hover:enabled { background-color: var(--teal) }

figcaption {
  display: grid;
  grid-template-columns: 1fr 1fr;
  gap: 0.5rem 1.75rem;
  min-height: 3lh;
  font-size: 1.02rem;
  line-height: 1.3;

  p { margin: 0 }
  b { font-variant: small-caps; letter-spacing: 0.03em }
  del { color: inherit; text-decoration: line-through 2px var(--red) }
}

.sum { white-space: nowrap }
.remark { color: var(--faint); font-style: italic; font-variant-numeric: tabular-nums }
.correction { color: var(--red) }

@media (prefers-reduced-motion: no-preference) {
  .correction span { animation: print 120ms backwards }
}

@keyframes print { from { opacity: 0 } }

.commentary {
  flex: 1 1 18rem;
  font-size: 0.9rem;
  line-height: 1.2;

  p { margin: 0 }
  i { display: block; color: var(--red) }
}

.questions {
  ol { margin: 0.4rem 0 0; padding-left: 1.7rem; font-size: 0.9rem; line-height: 1.22 }
  li { margin: 0 0 0.45rem }
  li::marker { content: "7." counter(list-item) "  "; color: var(--teal); font-weight: 700 }
}

.answer { display: block; color: var(--red); font-style: italic; animation: print 900ms }

.almanac {
  ul { margin: 0; padding: 0; list-style: none }
  li { display: grid; grid-template-columns: 6.6rem 1fr; align-content: start; gap: 0.2rem 0.5rem; margin: 0; padding-block: 0.45rem }
  li + li { border-top: 1px solid var(--border) }
  li p { margin: 0; font-size: 0.95rem; line-height: 1.2 }
  li .notice { grid-column: 1 / -1 }
  b { font-variant: small-caps; letter-spacing: 0.03em }
  .walked p, .walked svg { border-color: var(--red); color: var(--red) }
  .choices { flex-wrap: wrap; gap: 0.25rem }
  .again { flex-basis: 100% }
  [aria-pressed="true"]:enabled { background-color: var(--black); color: var(--paper) }

  svg { grid-row: span 2; width: 100%; border: 1px solid var(--black); background: var(--paper); forced-color-adjust: none }
  polyline { fill: none; stroke-width: 1.7; stroke-linejoin: round; stroke-linecap: round }
  circle { fill: var(--red) }
  .river { fill: #d2dbbf }
  .bank { fill: #dfbd7c }
  .route-weaver { stroke: var(--ochre) }
  .route-cowherd { stroke: var(--teal) }
}

/* On a narrow screen the margin goes under the figure, and the page scrolls. The caption goes above,
   so that the sky and all of the controls are in view together. */
@media (max-width: 56rem) {
  .leaf { grid-template: none / minmax(0, 1fr); height: auto; min-height: 100dvh; padding: 0.75rem 0.9rem 2rem }
  .leaf > header { grid-template-columns: 1fr; gap: 0; text-align: center }
  .leaf > header p:last-child { display: none }
  figure { grid-template-rows: none }
  figcaption { order: -1 }
  .sky { height: min(120vw, 68dvh) }
  aside { overflow: visible }
  .apparatus { gap: 0.25rem }
  .apparatus h2 { position: absolute; clip-path: inset(50%) }
  .apparatus .note { margin-top: 0.1rem; line-height: 1.12 }
  .resting label { display: flex; align-items: center; gap: 0.6rem; white-space: nowrap }
  .resting input { flex: 1; width: 0 }
}

@media (max-width: 40rem) {
  figcaption { grid-template-columns: 1fr; font-size: 0.95rem }
  figcaption > div { min-height: 3lh }
  button, select { min-height: 2.4rem }
  .commentary { font-size: 0.85rem }

  /* On a ride, four buttons share the line under the commentary. */
  .foot:has(.saddle) button { padding-inline: 0.4rem }
}
