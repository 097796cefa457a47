.terms, .terms dl { display: flex; flex-wrap: wrap; align-items: center; gap: 1rem clamp(1.1rem, 4vw, 3rem) }
.terms { justify-content: space-between }
.terms dl, .terms dd { margin: 0 }
.terms dl > div { display: block }
.terms dt { color: var(--muted-foreground) }
.terms dd { font: 600 1.3rem var(--font-heading) }
.terms > :global(.stamp) { font-size: 1.3rem; rotate: -5deg }

.labels {
  display: grid;
  grid-template-columns: repeat(auto-fit, minmax(13rem, 1fr));
  gap: 1rem;
  padding: 0;
}

.labels li { display: grid; gap: 0.6rem; border-style: dashed; border-color: var(--input); border-radius: 12px }

.account { margin: 1rem 0 0; padding: 0 }

.account li {
  display: flex;
  flex-wrap: wrap;
  align-items: baseline;
  gap: 0 1rem;
  padding-block: 0.5rem;
  border-top: 1px solid var(--border);
}

.account .date { width: 6.5rem; color: var(--muted-foreground) }
.account .two-lines { flex: 1 1 16rem; justify-items: start }

.letter { width: min(42rem, 100% - 2rem); max-width: none }
.letter textarea { max-height: 60vh; font: 1.05rem / 1.45 var(--font-heading) }
