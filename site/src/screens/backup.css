.stack > * { margin-block: 0 }
.stack > p { flex: 1 }

.notice {
  display: flex;
  flex-wrap: wrap;
  align-items: center;
  justify-content: space-between;
  gap: 0.3rem 1rem;
  margin-bottom: 1.1rem;
  padding: 0.35rem 0.4rem 0.35rem 0.9rem;
  border: 1px dashed var(--ink);
  border-radius: var(--radius);
  color: var(--ink);
}

/* A long list scrolls by itself, so that the warning and the buttons stay in sight. */
.lacking { margin-block: 0.5rem; overflow-wrap: anywhere }

@media screen { .lacking { max-height: 35dvh; overflow-y: auto } }
