.sheet {
  --margin: 1.75rem;
  padding: var(--margin);
  border: 1px solid var(--rule);
  border-radius: 0.25rem;
  background: var(--paper);
  box-shadow: 0 1px 2px #0000000d, 0 12px 28px -16px #3b2a0a40;
}

.issue-bar {
  display: flex;
  align-items: center;
  gap: 0.35rem;
  margin: calc(-1 * var(--margin)) calc(-1 * var(--margin)) 1rem;
  padding: 0.35rem var(--margin);
  border-bottom: 1px solid var(--rule);
  background: var(--wash);
}

.issue-bar p { flex: 1; margin: 0; color: var(--muted-foreground); font-size: 0.85rem }
.issue-bar :global(button) { flex: none }

header { display: flex; flex-wrap: wrap; align-items: start; justify-content: space-between; gap: 0.75rem }
h2 { margin: 0; font-family: var(--font-heading); font-size: 1.6rem }
.reference, .refers-to { margin: 0; color: var(--muted-foreground) }

.due { display: flex; flex-wrap: wrap; align-items: center; gap: 0.75rem; margin: 0 }
.due strong { font-size: 1.6rem }

.stamp {
  padding: 0.05rem 0.5rem;
  border: 1.5px solid;
  border-radius: 4px;
  color: var(--muted-foreground);
  font-size: 0.72rem;
  font-weight: 700;
  letter-spacing: 0.08em;
  text-transform: uppercase;
  rotate: -3deg;
}

.stamp.issued { color: var(--primary-text) }

.parties { display: grid; grid-template-columns: 1fr 1fr; gap: 1.5rem; margin-top: 1rem }
.party { display: grid; align-content: start; margin: 0; font-size: 0.85rem; line-height: 1.35; overflow-wrap: anywhere }
.party small, .party span { color: var(--muted-foreground); white-space: pre-line }

.totals { display: grid; gap: 0.3rem; max-width: 20rem; margin: 1rem 0.5rem 0 auto; break-inside: avoid }
.totals div { display: flex; align-items: baseline; justify-content: space-between; gap: 1rem }
.totals dt { color: var(--muted-foreground); font-weight: 400 }
.totals dd { margin: 0 }
.totals .total { margin-top: 0.25rem; padding-top: 0.5rem; border-top: 2px solid var(--foreground) }
.total dt { color: inherit; font-weight: 600 }
.total dd { font-size: 1.35rem; font-weight: 700 }

.terms { margin: 1.5rem 0 0; color: var(--muted-foreground); font-size: 0.78rem }

@media (max-width: 40rem) {
  .sheet { --margin: 1rem }
}

@media print {
  .sheet { padding: 0; border: 0; background: none; box-shadow: none }
  .totals { margin-inline-end: 0 }
}
