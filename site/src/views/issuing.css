.issue-bar {
  display: flex;
  align-items: center;
  gap: 0.35rem;
  margin: calc(-1 * var(--margin)) calc(-1 * var(--margin)) 1rem;
  padding: 0.35rem var(--margin);
  border-bottom: 1px solid var(--rule);
  background: var(--wash);
}

.issue-bar p { flex: 1; margin: 0; color: var(--muted-foreground); font-size: 0.85rem }
.issue-bar button { flex: none }

.stamp {
  padding: 0.05rem 0.5rem;
  border: 1.5px solid;
  border-radius: 4px;
  color: var(--muted-foreground);
  font-size: 0.72rem;
  font-weight: 700;
  letter-spacing: 0.08em;
  text-transform: uppercase;
  rotate: -3deg;
}

.stamp.issued { color: var(--primary-text) }
