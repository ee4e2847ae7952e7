.chart { margin: 0; padding: 0.75rem 3.1rem 0 2rem; }

.brushable { position: relative; }
.plot { position: relative; height: clamp(14rem, 35vh, 24rem); }
.plot > * { position: absolute; pointer-events: none; }
.plot svg { inset: 0; width: 100%; height: 100%; }

.gridline { inset-inline: 0; border-top: 1px solid var(--gridline); }
.gridline.base { border-color: var(--muted-foreground); }
.gridline span { position: absolute; translate: 0 -50%; font-size: 0.75rem; color: var(--muted-foreground); }
.gridline .level { right: calc(100% + 0.5rem); }
.gridline .price { left: calc(100% + 0.5rem); }

.line { fill: none; stroke: var(--series); stroke-width: 2; stroke-linejoin: round; vector-effect: non-scaling-stroke; }
.line.index { stroke-width: 3; }
.band { fill: var(--series); opacity: 0.2; }
.dot { width: 6px; height: 6px; translate: -50% -50%; border-radius: 50%; background: var(--series); }
.unchained { inset-block: 0; background: var(--hatching); }

.years { display: grid; grid-auto-flow: column; grid-auto-columns: 1fr; font-size: 0.75rem; color: var(--muted-foreground); }
.years span { padding-top: 0.3rem; text-align: center; border-left: 1px solid var(--gridline); }

.legend { display: flex; flex-wrap: wrap; gap: 0.25rem 1.25rem; margin-top: 0.6rem; font-size: 0.8125rem; }
