.timeline { --names: 14rem; padding-inline-end: 0.8rem }
.lane { display: grid; grid-template-columns: var(--names) 1fr }
.lane .two-lines { padding-inline-end: 1.2rem }
.lane .two-lines a { color: inherit; font-weight: 600; text-decoration: none }
.lane .two-lines a:hover { text-decoration: underline }

.axis { position: relative; height: 2.3rem; margin-inline-start: var(--names) }
.axis span { position: absolute; display: grid; translate: -50%; line-height: 1.15; text-align: center }
.axis small { color: var(--muted-foreground); font-size: 0.7rem }

.track { position: relative; min-height: 2.9rem }
.track > * { position: absolute }
.rule { inset-block: 0; border-left: 1px solid var(--border) }
.today { inset-block: 0 }
.today, .today-sample { border-left: 2px dashed var(--primary-text) }
.today-sample { height: 1.2rem }

.term {
  top: 50%;
  min-width: 4px;
  height: 0.8rem;
  border-radius: 3px;
  background: color-mix(in srgb, var(--primary-text) 26%, var(--paper));
  translate: 0 -50%;
}

.mark {
  display: grid;
  place-items: center;
  width: 1.5rem;
  height: 1.5rem;
  border: 2px solid var(--ink);
  border-radius: 50%;
  background: var(--paper);
  color: var(--ink);
  font-size: 0.8rem;
  line-height: 1;
  text-decoration: none;
}

.mark :global(svg) { width: 0.85rem; height: 0.85rem; stroke-width: 3 }
.mark.solid { background: var(--ink); color: var(--paper) }
.track .mark { top: 50%; translate: -50% -50%; transition: scale 0.1s }
.track .mark:is(:hover, :focus-visible) { z-index: 1; scale: 1.2 }

.legend {
  display: flex;
  flex-wrap: wrap;
  gap: 0.4rem 1.1rem;
  margin: 1rem 0 0;
  padding: 0;
  color: var(--muted-foreground);
  font-size: 0.85rem;
}

.legend li { display: flex; align-items: center; gap: 0.3rem }
.legend .mark { scale: 0.8 }
.term, .mark { print-color-adjust: exact }

@media (width < 44rem) {
  .timeline { --names: 0px; padding-inline: 0.6rem }
  .lane { grid-template-columns: 1fr; padding-top: 0.4rem }
  .track { min-height: 2rem }
}
