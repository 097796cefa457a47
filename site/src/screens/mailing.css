.piece { display: grid; grid-template-rows: 1fr auto; gap: 0.4rem; break-inside: avoid }
