.heading { display: flex; flex-wrap: wrap; align-items: center; gap: 0.75rem; margin-bottom: 0.75rem }
.trader { display: flex; align-items: center; gap: 0.25rem }
h1 { margin: 0; font-size: 1.9rem; overflow-wrap: anywhere }

.month-picker {
  display: flex;
  align-items: center;
  border: 1px solid var(--rule);
  border-radius: var(--radius);
  background: var(--paper);
}

.month-picker strong { min-width: 8.5rem; text-align: center }

.add-buttons { display: flex; gap: 0.5rem; margin-inline-start: auto }
.add-buttons button { background: var(--primary); color: var(--primary-foreground) }
.add-buttons button:hover { filter: brightness(1.15) }

@media (max-width: 40rem) {
  .trader, .add-buttons { width: 100% }
  .month-picker, .month-picker strong, .add-buttons button { flex: auto }
  h1 { font-size: 1.5rem }
}
