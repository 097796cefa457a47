.shifts { margin-block: 0.5rem; padding: 0; list-style: none; overflow-wrap: anywhere }
.shifts li { padding-block: 0.4rem; border-top: 1px solid var(--border) }
.shifts dl { display: grid; grid-template-columns: max-content 1fr; gap: 0.1rem 0.8rem; margin: 0 }
.shifts dt { color: var(--muted-foreground); font-size: inherit }
.shifts dd { margin: 0 }

/* A long list scrolls by itself, so that the question and the buttons stay in sight. */
@media screen { .shifts { max-height: 45dvh; overflow-y: auto } }
