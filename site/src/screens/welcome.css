.steps { display: grid; gap: 0.8rem; padding: 0 }
.steps li { display: flex; flex-wrap: wrap; align-items: center; gap: 0.6rem 1.1rem }
.steps p { flex: 1 1 12rem; max-width: none; margin: 0 }
.steps button { min-width: 9rem }

.number {
  display: grid;
  place-items: center;
  width: 2.4rem;
  height: 2.4rem;
  border: 3px double var(--ink);
  border-radius: 50%;
  color: var(--ink);
  font: 700 1.2rem var(--font-heading);
}
