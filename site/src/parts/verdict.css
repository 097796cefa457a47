.verdict {
  display: flex;
  flex-wrap: wrap-reverse;
  align-items: start;
  gap: 1rem 2rem;
  border-inline-start: 5px solid var(--ink);
}

.verdict > .stack { flex: 1 1 20rem; --gap: 0.5rem }
.verdict > :global(.stamp) { align-self: center; font-size: 1.4rem; rotate: -6deg }
.candidates { margin: 0; padding-inline-start: 1.2rem }
