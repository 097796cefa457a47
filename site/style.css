@import "stet/look";

@palette { color: #1f3f77; gray: warm }

:root {
  --radius: 6px;
  --font-heading: "Iowan Old Style", "Palatino Linotype", Georgia, "Liberation Serif", serif;
  --font-typed: "Courier Prime", "Courier New", "Liberation Mono", monospace;
  --desk: light-dark(#f6f2e9, #191816);
  --paper: light-dark(#fffefa, #242220);
  --airmail: repeating-linear-gradient(
    -45deg, #c2362b 0 12px, #fffefa 12px 20px, #24498a 20px 32px, #fffefa 32px 40px
  );
}

/* Whatever has a tone is drawn in that tone's ink. */
[data-tone] { --wash: color-mix(in srgb, var(--ink) 11%, transparent) }
[data-tone="good"] { --ink: light-dark(#1e6b41, #74d19c) }
[data-tone="bad"] { --ink: light-dark(#b42a20, #ff9285) }
[data-tone="warning"] { --ink: light-dark(#8a5300, #f0bb5e) }
[data-tone="doubt"] { --ink: light-dark(#5846ad, #b7aaff) }
[data-tone="quiet"] { --ink: light-dark(#635d54, #b3aca1) }

@media screen {
  body, .shell { background: var(--desk) }

  body::before {
    content: "";
    position: fixed;
    inset: 0 0 auto;
    z-index: 50;
    height: 5px;
    background: var(--airmail);
  }
}

.shell > header { background: var(--paper) }
.brand { font-family: var(--font-heading); font-size: 1.2rem }
h1 { font-size: 2.1rem }
h2 { font-size: 1.35rem }

.code {
  font: 0.8rem var(--font-typed);
  color: var(--muted-foreground);
  white-space: nowrap;
}

.tag {
  padding: 0.15em 0.6em;
  border-radius: 1em;
  background: var(--wash);
  color: var(--ink);
  font-size: 0.8rem;
  font-weight: 600;
  white-space: nowrap;
}
