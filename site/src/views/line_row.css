.lines { container-type: inline-size }

h3 {
  margin: 1.25rem 0 0;
  padding-bottom: 0.35rem;
  border-bottom: 1px solid var(--foreground);
  font-family: var(--font-sans);
  font-size: 0.72rem;
  letter-spacing: 0.08em;
  text-transform: uppercase;
}

.line {
  display: grid;
  grid-template-columns: 1fr 11.5rem 5.5rem;
  align-items: center;
  gap: 0.75rem;
  padding-block: 0.55rem;
  border-bottom: 1px solid var(--rule);
}

.subject { display: grid; line-height: 1.3; overflow-wrap: anywhere }
.subject small { color: var(--muted-foreground); font-weight: 400 }
.working { display: grid; font-size: 0.8rem; font-weight: 400; line-height: 1.4 }
.part { display: flex; align-items: center; gap: 0.4rem }
.amount { font-weight: 600; text-align: end }
