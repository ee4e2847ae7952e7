header {
  display: flex;
  flex-wrap: wrap;
  gap: 0.5rem 1rem;
  align-items: center;
  justify-content: space-between;
}

.summary { margin-block: 0.4rem 0.9rem; font-size: 1rem; }
.sides { display: grid; grid-template-columns: minmax(0, 1fr) 29rem; gap: 1.25rem 1.5rem; }

b { color: var(--index); }
.shares { display: flex; gap: 0.5rem; align-items: center; }
.shares span { min-width: 5.2rem; text-align: right; }
.bars { display: grid; flex: 1; gap: 2px; min-width: 3rem; }

.bars i {
  height: 8px;
  border-radius: 0 3px 3px 0;
  background: var(--tone);
  transition: width 0.2s;
}

.bars .before { opacity: 0.4; }

@media (width < 76rem) {
  .sides { grid-template-columns: minmax(0, 1fr); }
}

@media (width < 34rem) {
  .bars, .sides :global(:is(td, th):nth-child(2)) { display: none; }
  .shares { justify-content: end; }
}
