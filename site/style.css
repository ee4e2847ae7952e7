@import "stet/look";

@palette { color: #0b7285; gray: warm }

:root {
  --font-heading: "Iowan Old Style", "Palatino Linotype", Charter, Georgia, "Liberation Serif", serif;
  --paper: light-dark(#f6f2ea, #161514);
  --panel: light-dark(#fffefb, #201f1d);
  --gridline: light-dark(#e9e3d8, #34322f);
  --median: light-dark(#c2490f, #ff9a5c);
  --index: light-dark(#0b7285, #4fd0e0);
  --hatching: repeating-linear-gradient(135deg, light-dark(#0002, #fff2) 0 1px, transparent 1px 6px);
}

body { background: var(--paper); font-variant-numeric: lining-nums tabular-nums; }

/* Whatever shows the median or the index takes its color from these. */
.median { --series: var(--median); }
.index { --series: var(--index); }

.key::before { content: ""; display: inline-block; width: 1rem; height: 3px; margin-right: 0.4rem; vertical-align: middle; border-radius: 2px; background: var(--series); }
.key.hatched::before { height: 0.8rem; background: var(--hatching); outline: 1px solid var(--gridline); }

.page { max-width: 86rem; margin-inline: auto; padding: 1rem clamp(0.6rem, 2vw, 1.75rem) 3rem; }

.masthead { display: flex; flex-wrap: wrap; gap: 0.75rem 2rem; align-items: center; justify-content: space-between; margin-bottom: 1rem; }
.masthead h1 { font-size: 1.9rem; letter-spacing: -0.01em; }
.masthead em { color: var(--index); }
.masthead p { color: var(--muted-foreground); }

.panel { padding: clamp(0.8rem, 2vw, 1.4rem); border: 1px solid var(--gridline); border-radius: 0.75rem; background: var(--panel); }
