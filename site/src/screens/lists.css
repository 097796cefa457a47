article > * { margin-block: 0 }
.top { display: flex; align-items: start; justify-content: space-between; padding-bottom: 0.5rem }
.top h2 { margin: 0 }

.copy {
  display: grid;
  grid-template-columns: 1.5fr repeat(3, 1fr);
  align-items: center;
  gap: 0.4rem 0.6rem;
  padding-block: 0.45rem;
  border-top: 1px solid var(--border);
}

.copy a { justify-self: start }

.decoy {
  justify-content: center;
  padding: 0.3rem 0.4rem;
  border: 1px dashed var(--input);
  border-radius: 8px;
  font: 0.85rem var(--font-typed);
  text-align: center;
  white-space: normal;
}

.decoy:hover { background: var(--muted) }
.decoy[aria-pressed="true"] { border: 1px solid var(--primary); background: var(--primary); color: var(--primary-foreground) }
[role="status"]:not(:empty) { max-width: none; padding-top: 0.6rem; font-weight: 600 }

@media (width < 60rem) {
  .copy { grid-template-columns: repeat(3, 1fr) }
  .copy a { grid-column: 1 / -1 }
}
