.holding {
  display: inline-flex;
  align-items: center;
  gap: 0.35rem;
  vertical-align: middle;
  color: var(--muted-foreground);
  font-size: 0.85rem;
}

.reached { color: var(--primary-text); font-weight: 600 }
.lacks { color: var(--foreground) }
