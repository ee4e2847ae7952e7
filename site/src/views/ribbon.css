.ribbon { position: relative; margin-top: 0.6rem; }

span {
  position: absolute;
  top: 50%;
  right: calc(100% + 0.5rem);
  translate: 0 -50%;
  font-size: 0.75rem;
  color: var(--muted-foreground);
}

svg { display: block; width: 100%; height: 2.6rem; }
path { fill: var(--tone); }
