.lines { container-type: inline-size }

h3 {
  margin: 1.25rem 0 0;
  padding-bottom: 0.35rem;
  border-bottom: 1px solid var(--foreground);
  font-family: var(--font-sans);
  font-size: 0.72rem;
  letter-spacing: 0.08em;
  text-transform: uppercase;
}

.line { border-bottom: 1px solid var(--rule); break-inside: avoid }
.line.open, .line:hover { background: var(--wash) }

.summary {
  display: grid;
  grid-template-columns: 1rem minmax(0, 1fr) 7.75rem 11rem minmax(4.75rem, auto);
  align-items: center;
  gap: 0.25rem 0.75rem;
  width: 100%;
  padding: 0.55rem 0.5rem 0.55rem 0.25rem;
  text-align: start;
}

.chevron { display: flex; color: var(--muted-foreground); transition: rotate 0.15s }
.open .chevron { rotate: 90deg }

.subject { display: grid; line-height: 1.3; overflow-wrap: anywhere }
.subject small { color: var(--muted-foreground); font-weight: 400 }
.working { display: grid; font-size: 0.8rem; font-weight: 400; line-height: 1.4 }
.part { display: flex; align-items: center; gap: 0.4rem }
.amount { font-weight: 600; text-align: end }

.days { padding: 0 0.75rem 0.75rem }

/* The minimum is the strip's full height, and this marks it. */
.toward-minimum :global(.column) {
  background: linear-gradient(90deg, var(--muted-foreground) 50%, transparent 50%) 0 0 / 6px 1px repeat-x;
  background-origin: content-box;
}

.story { display: grid; align-content: start; min-height: 2.6rem; margin: 0.6rem 0 0; font-size: 0.85rem }
.story span { color: var(--muted-foreground) }

@container (max-width: 38rem) {
  .summary { grid-template-columns: 1rem minmax(0, 1fr) 6rem }
  .amount { grid-area: 1 / 3 }
  .working { grid-area: 2 / 2 }
  .glimpse { grid-area: 2 / 3 }
}

@media print {
  .summary { grid-template-columns: minmax(0, 1fr) 12rem 7rem; padding-inline: 0 }
  .glimpse { display: none }
  .amount, .working { grid-area: auto }
}
