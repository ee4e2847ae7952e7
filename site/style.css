@import "stet/look";

@palette { color: #0b7285; gray: warm }

:root {
  --font-heading: "Iowan Old Style", "Palatino Linotype", Charter, Georgia, "Liberation Serif", serif;
  --paper: light-dark(#f6f2ea, #161514);
  --panel: light-dark(#fffefb, #201f1d);
  --background: var(--panel);
  --gridline: light-dark(#e9e3d8, #34322f);
  --median: light-dark(#c2490f, #ff9a5c);
  --index: light-dark(#0b7285, #4fd0e0);
  --hatching: repeating-linear-gradient(135deg, light-dark(#0002, #fff2) 0 1px, transparent 1px 6px);
}

html, body { background: var(--paper); font-variant-numeric: lining-nums tabular-nums; }

h1, h2, h3, p { margin: 0; }
h2 { font-family: var(--font-heading); font-size: 1.4rem; letter-spacing: 0; }

/* Whatever shows the median or the index takes its color from these. */
.median { --series: var(--median); }
.index { --series: var(--index); }

/* Groups of homes darken as they get pricier. */
.tone-0 { --tone: #f4dc8e; --on-tone: #2b2113; }
.tone-1 { --tone: #f0b78f; --on-tone: #2b2113; }
.tone-2 { --tone: #e293a3; --on-tone: #2b2113; }
.tone-3 { --tone: #bf7dba; --on-tone: #20101f; }
.tone-4 { --tone: light-dark(#815cb5, #8560c0); --on-tone: #fff; }
.tone-5 { --tone: light-dark(#433d8b, #544db8); --on-tone: #fff; }

.swatch::before {
  content: "";
  display: inline-block;
  width: 0.65rem;
  height: 0.65rem;
  margin-right: 0.4rem;
  border-radius: 3px;
  background: var(--tone);
}

.note { margin-top: 0.5rem; font-size: 0.8125rem; color: var(--muted-foreground); }

label.inline {
  display: inline-flex;
  align-items: center;
  gap: 0.4rem;
  font-size: 0.8125rem;
  font-weight: 400;
  white-space: nowrap;
}

label.inline select {
  width: auto;
  min-height: 1.9rem;
  height: auto;
  padding-block: 0;
  font-size: inherit;
}

.key::before {
  content: "";
  display: inline-block;
  width: 1rem;
  height: 3px;
  margin-right: 0.4rem;
  vertical-align: middle;
  border-radius: 2px;
  background: var(--series);
}

.key.ramp::before {
  height: 0.8rem;
  background: linear-gradient(#433d8b 33%, #e293a3 0 66%, #f4dc8e 0);
}

.key.hatched::before {
  height: 0.8rem;
  background: var(--hatching);
  outline: 1px solid var(--gridline);
}

.page {
  display: grid;
  grid-template-columns: 17.5rem minmax(0, 1fr);
  gap: 1rem;
  align-items: start;
  max-width: 86rem;
  margin-inline: auto;
  padding: 1rem clamp(0.6rem, 2vw, 1.75rem) 3rem;
}

main { display: grid; grid-template-columns: minmax(0, 1fr); gap: 1rem; }

@media (width < 63rem) {
  .page { grid-template-columns: minmax(0, 1fr); gap: 0.7rem; }
}

@media (width >= 63rem) and (height >= 41rem) {
  .page > aside { position: sticky; top: 1rem; }
}

.masthead {
  grid-column: 1 / -1;
  display: flex;
  flex-wrap: wrap;
  gap: 0.75rem 2rem;
  align-items: center;
  justify-content: space-between;
}

.masthead h1 { font-size: 1.9rem; letter-spacing: -0.01em; }
.masthead em { color: var(--index); }
.masthead p { color: var(--muted-foreground); }

.panel {
  padding: clamp(0.8rem, 2vw, 1.4rem);
  border: 1px solid var(--gridline);
  border-radius: 0.75rem;
  background: var(--panel);
}

/* The main chart and a home's chart share these. */
.chart { margin: 0; padding: 0.75rem 3.1rem 0 2rem; }

.brushable { position: relative; }
.plot { position: relative; height: clamp(14rem, 35vh, 24rem); }
.plot > * { position: absolute; pointer-events: none; }
.plot svg { inset: 0; width: 100%; height: 100%; }

.gridline { inset-inline: 0; border-top: 1px solid var(--gridline); }
.gridline.base { border-color: var(--muted-foreground); }

.gridline span {
  position: absolute;
  translate: 0 -50%;
  white-space: nowrap;
  font-size: 0.75rem;
  color: var(--muted-foreground);
}

.gridline .level { right: calc(100% + 0.5rem); }
.gridline .price { left: calc(100% + 0.5rem); }

.line {
  fill: none;
  stroke: var(--series);
  stroke-width: 2;
  stroke-linejoin: round;
  vector-effect: non-scaling-stroke;
}

.line.index { stroke-width: 3; }
.band { fill: var(--series); opacity: 0.2; }

.dot {
  width: 6px;
  height: 6px;
  translate: -50% -50%;
  border-radius: 50%;
  background: var(--series);
}

.unchained { inset-block: 0; background: var(--hatching); }

.years {
  display: grid;
  grid-auto-flow: column;
  grid-auto-columns: minmax(0, 1fr);
  font-size: min(0.75rem, 2.8vw);
  color: var(--muted-foreground);
}

.years span { padding-top: 0.3rem; text-align: center; border-left: 1px solid var(--gridline); }

.legend {
  display: flex;
  flex-wrap: wrap;
  gap: 0.25rem 1.25rem;
  margin-top: 0.6rem;
  font-size: 0.8125rem;
}
