.desk {
  display: grid;
  grid-template-columns: repeat(auto-fit, minmax(min(22rem, 100%), 1fr));
  align-items: start;
  gap: 2rem;
}

aside { position: sticky; top: 2rem }
aside > :global(.envelope) { min-height: 16rem; rotate: 1deg }
aside :global(address) { font-size: 1.05rem }
.forecast { margin-top: 0.6rem; font: 1.2rem / 1.35 var(--font-heading) }
.recent { display: flex; flex-wrap: wrap; gap: 0.4rem }
.recent small { width: 100% }
.same { display: grid; gap: 0.2rem; padding: 0.7rem; border-radius: var(--radius); background: var(--muted) }
