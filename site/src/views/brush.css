/* A finger that moves up or down still scrolls the page, and that cancels its drag. */
.brush-layer {
  position: absolute;
  inset: 0;
  cursor: crosshair;
  touch-action: pan-y;
  user-select: none;
}

.brush-layer.on-edge { cursor: ew-resize; }
.brush, .crosshair { position: absolute; inset-block: 0; pointer-events: none; }

.brush {
  border-inline: 1.5px solid var(--foreground);
  background: light-dark(#e0a81f22, #ffe9b016);
}

.brush::before, .brush::after {
  content: "";
  position: absolute;
  top: -0.55rem;
  width: 9px;
  height: 1.1rem;
  border-radius: 3px;
  background: var(--foreground);
  pointer-events: auto;
}

.brush::before { left: -5px; }
.brush::after { right: -5px; }

.crosshair { border-left: 1px dashed var(--muted-foreground); }

.readout {
  position: absolute;
  top: 0.5rem;
  left: 0.6rem;
  z-index: 1;
  padding: 0.45rem 0.7rem;
  border: 1px solid var(--gridline);
  border-radius: 0.5rem;
  background: var(--panel);
  box-shadow: 0 2px 10px #0002;
  font-size: 0.8125rem;
  width: max-content;
}

.flipped .readout { right: 0.6rem; left: auto; }
