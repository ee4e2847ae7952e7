.histograms { margin: 0; padding-inline: 0.9rem; }

.histogram {
  position: relative;
  padding-top: 2.3rem;
  border-bottom: 1px solid var(--muted-foreground);
}

.histogram + .histogram { margin-top: 0.6rem; }
svg { display: block; width: 100%; height: 6rem; }
path { fill: var(--tone); }

.title { position: absolute; top: 0; font-size: 0.8125rem; }
.title span { color: var(--muted-foreground); }

.marker {
  position: absolute;
  inset-block: 1.3rem 0;
  padding-left: 0.3rem;
  border-left: 2px solid var(--median);
  font-size: 0.8125rem;
  font-weight: 600;
  line-height: 1.1;
  color: var(--median);
  white-space: nowrap;
  transition: left 0.2s;
}

.marker.flipped {
  padding-inline: 0 0.3rem;
  border-inline-width: 0 2px;
  border-right: 2px solid var(--median);
  translate: -100%;
}

.axis { position: relative; height: 1.3rem; font-size: 0.75rem; color: var(--muted-foreground); }
.axis span { position: absolute; top: 0.2rem; translate: -50%; }

@media (width < 34rem) {
  .axis span:nth-child(even) { display: none; }
}
