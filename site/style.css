@import "stet/look";

@palette { color: #1f3f77; gray: warm }

:root {
  --radius: 6px;
  --font-heading: "Iowan Old Style", "Palatino Linotype", Georgia, "Liberation Serif", serif;
  --font-typed: "Courier Prime", "Courier New", "Liberation Mono", monospace;
  --desk: light-dark(#f1ece0, #0c0b0a);
  --paper: var(--background);
  --airmail: repeating-linear-gradient(
    -45deg, #c2362b 0 12px, #fffefa 12px 20px, #24498a 20px 32px, #fffefa 32px 40px
  );
}

/* Whatever has a tone is drawn in that tone's ink. */
[data-tone] { --wash: color-mix(in srgb, var(--ink) 11%, transparent) }
[data-tone="good"] { --ink: light-dark(#1e6b41, #74d19c) }
[data-tone="bad"] { --ink: light-dark(#b42a20, #ff9285) }
[data-tone="warning"] { --ink: light-dark(#8a5300, #f0bb5e) }
[data-tone="doubt"] { --ink: light-dark(#5846ad, #b7aaff) }
[data-tone="quiet"] { --ink: light-dark(#635d54, #b3aca1) }

@media screen {
  body, .shell { background: var(--desk) }

  body::before {
    content: "";
    position: fixed;
    inset: 0 0 auto;
    z-index: 50;
    height: 5px;
    background: var(--airmail);
  }
}

.shell > header { background: var(--paper) }
.brand { font-family: var(--font-heading); font-size: 1.2rem }
h1 { font-size: 2.1rem }
h2 { font-family: var(--font-heading); font-size: 1.45rem }

.code {
  font: 0.8rem var(--font-typed);
  color: var(--muted-foreground);
  white-space: nowrap;
}

.tag {
  padding: 0.15em 0.6em;
  border-radius: 1em;
  background: var(--wash);
  color: var(--ink);
  font-size: 0.8rem;
  font-weight: 600;
  white-space: nowrap;
}

.stamp {
  display: inline-block;
  padding: 0.2em 0.6em;
  border: 3px double var(--ink);
  border-radius: 4px;
  color: var(--ink);
  font: 700 0.85em var(--font-typed);
  letter-spacing: 0.06em;
  text-transform: uppercase;
  white-space: nowrap;
  rotate: -3deg;
}

/* A sheet of paper on the desk. */
.sheet {
  min-width: 0;
  padding: clamp(0.9rem, 2vw, 1.4rem);
  border: 1px solid var(--border);
  border-radius: var(--radius);
  background: var(--paper);
  box-shadow: 0 1px 3px #0000000f;
}

main.flow > section { padding-top: 0; border-top: 0 }

.cards {
  display: grid;
  grid-template-columns: repeat(auto-fill, minmax(min(19rem, 100%), 1fr));
  gap: 1rem;
  margin: 0;
  padding: 0;
  list-style: none;
}

.two-lines { display: grid; padding-block: 0.2rem }
.two-lines small { color: var(--muted-foreground) }

.field { display: grid; gap: 0.35rem }
.pair { display: grid; grid-template-columns: repeat(auto-fit, minmax(9.5rem, 1fr)); gap: 1rem }

/* A gray button would be lost against the desk. */
main :is(header, .notice) button:not(.primary, .ghost, dialog *), .more {
  background: var(--paper);
  box-shadow: 0 0 0 1px var(--border), 0 1px 2px #0000001a;
}

/* A long name breaks sooner than it widens the page. Tables scroll instead. */
main :is(h1, h2, p, a, .two-lines):not(table *) { overflow-wrap: anywhere }

@media print { main button:not(.plain), main .button { display: none } }
