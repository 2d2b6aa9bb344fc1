main { max-width: 82rem; margin-inline: auto; padding: 1.25rem 1.5rem 4rem }

.heading { display: flex; flex-wrap: wrap; align-items: center; gap: 0.75rem 1.25rem; margin-bottom: 0.75rem }
h1 { margin: 0; font-size: 1.9rem; overflow-wrap: anywhere }

.month-picker {
  display: flex;
  align-items: center;
  border: 1px solid var(--rule);
  border-radius: var(--radius);
  background: var(--paper);
}

.month-picker strong { min-width: 8.5rem; text-align: center }

.add-buttons { display: flex; gap: 0.5rem; margin-inline-start: auto }
.add-buttons button { background: var(--primary); color: var(--primary-foreground) }
.add-buttons button:hover { filter: brightness(1.15) }

@media print {
  .heading { display: none }
  main { padding: 0 }
}
