.mailbox { break-inside: avoid }
.top { display: flex; align-items: center; gap: 0.7rem; padding-bottom: 0.6rem; border-bottom: 2px solid #c2362b88 }
.top > :global(svg) { flex: none; width: 1.7rem; height: 1.7rem; color: var(--primary-text) }
.top .two-lines { flex: 1 }
.top h2 { margin: 0; font-size: 1.15rem }

/* The names are typed on the lines of an index card. */
.names { margin: 0; padding: 0; list-style: none; font-family: var(--font-typed) }
.names li { padding-block: 0.4rem 0.2rem; border-bottom: 1px solid color-mix(in srgb, var(--primary-text) 22%, transparent) }
