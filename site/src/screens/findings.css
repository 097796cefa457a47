.topics { display: grid; grid-template-columns: repeat(4, 1fr); gap: 1rem }

.topics button {
  display: flex;
  align-items: center;
  justify-content: start;
  gap: 0.8rem;
  padding: 0.7rem 1rem;
  text-align: start;
  white-space: normal;
}

.topics button:hover { border-color: var(--ink) }
.topics button[aria-pressed="true"] { outline: 2px solid var(--ink); outline-offset: -1px }
.topics b { color: var(--ink); font: 700 2.4rem / 1 var(--font-heading) }
.topics .two-lines > span { font-weight: 600 }

.finding { position: relative; display: flex; flex-direction: column; gap: 0.4rem; padding: 1rem 1.1rem }
.finding:hover { box-shadow: 0 3px 10px #00000026 }
.finding .top { display: flex; align-items: center; justify-content: space-between; margin-bottom: 0.3rem }
.finding > * { margin-block: 0 }
.finding h2 { font-size: 1.15rem }
.finding p { flex: 1 }
.finding small { color: var(--muted-foreground) }

.latest { display: flex; flex-wrap: wrap; align-items: center; gap: 0.2rem 0.6rem; padding-top: 0.5rem; border-top: 1px solid var(--border) }
.latest .note { flex-basis: 100%; overflow-wrap: anywhere }

/* Paper has to say which findings it has. */
@media print { .statuses :global([aria-selected="true"]) { display: block } }

@media screen { .finding.folded { display: none } }

.foot { display: flex; align-items: center; justify-content: space-between; gap: 0.6rem; overflow-wrap: anywhere }

/* The headline's link covers the whole card, apart from its button. */
.foot button { position: relative; flex: none }
.finding a { color: inherit; text-decoration: none }
.finding a::after { content: ""; position: absolute; inset: 0 }

.all-clear { display: flex; align-items: center; gap: 0.6rem; max-width: none }

@media (width < 72rem) { .topics { grid-template-columns: 1fr 1fr; gap: 0.6rem } }
@media (width < 30rem) { .topics small { display: none } }
