.home-chart { margin-bottom: 1rem; padding: 1.2rem 0 0 2.9rem; }
.home-chart .plot { height: 13rem; }
.sale, .pair { --series: var(--foreground); }
.dot.sale { width: 10px; height: 10px; outline: 2px solid var(--panel); }
.line.pair { stroke-width: 1.5; }
.line.excluded { stroke-dasharray: 3 4; opacity: 0.6; }

.renovation { inset-block: 0; border-left: 1.5px solid var(--median); }

.renovation span {
  position: absolute;
  bottom: 100%;
  translate: -65%;
  font-size: 0.75rem;
  color: var(--median);
}
