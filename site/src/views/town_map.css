.map { display: block; width: 100%; max-width: 19rem; margin-inline: auto; }
.bay { fill: light-dark(#d9ebee, #1c3338); }

.waves {
  fill: none;
  stroke: light-dark(#9cc8cf, #3c6971);
  stroke-width: 1.5;
  stroke-linecap: round;
}

.area { cursor: pointer; outline: none; user-select: none; }

.area path {
  fill: var(--tone);
  stroke: var(--panel);
  stroke-width: 3;
  stroke-linejoin: round;
  transition: fill 0.15s;
}

.area text { fill: var(--on-tone); font-size: 13px; font-weight: 600; text-anchor: middle; }
.area.left-out path { fill: color-mix(in oklab, var(--tone) 16%, var(--paper)); }
.area.left-out text { fill: var(--muted-foreground); font-weight: 400; }
.area:hover text { text-decoration: underline; }
.area:focus-visible path { stroke: var(--foreground); }
