.histograms { margin: 0; padding-inline: 0.9rem; }
.histogram { position: relative; padding-top: 1.35rem; border-bottom: 1px solid var(--muted-foreground); }
.histogram + .histogram { margin-top: 0.6rem; }
svg { display: block; width: 100%; height: 6.5rem; }
path { fill: var(--tone); }

.title { position: absolute; top: 1.5rem; right: 0; font-size: 0.8125rem; text-align: right; }
.title span { display: block; color: var(--muted-foreground); }
.marker { position: absolute; inset-block: 0; padding-left: 0.3rem; border-left: 2px solid var(--median); font-size: 0.8125rem; font-weight: 600; line-height: 1.1; color: var(--median); white-space: nowrap; transition: left 0.2s; }

.axis { position: relative; height: 1.3rem; font-size: 0.75rem; color: var(--muted-foreground); }
.axis span { position: absolute; top: 0.2rem; translate: -50%; }
