.waiting { display: flex; flex-wrap: wrap; align-items: center; gap: 0.5rem; margin-bottom: 0.75rem }
.waiting p { flex: 1 1 16rem; margin: 0 }

h2 { margin: 0 0 0.5rem; font-size: 1.1rem }
.scroller { max-height: 60dvh; overflow-y: auto }

.listed-note {
  display: grid;
  grid-template-columns: minmax(0, 1fr) auto;
  gap: 0 1rem;
  width: 100%;
  padding: 0.5rem;
  border-top: 1px solid var(--rule);
  border-radius: 0;
  outline-offset: -2px;
  text-align: start;
}

.listed-note:hover, .listed-note[aria-current="true"] { background: var(--wash) }
.listed-note[aria-current="true"] { box-shadow: inset 3px 0 var(--primary) }
.listed-note small { color: var(--muted-foreground) }
.figure { font-weight: 600 }

.months-notes { margin-top: 1.5rem }
h3 { margin: 0 0 0.35rem; font-family: var(--font-sans); font-size: 0.72rem; letter-spacing: 0.08em; text-transform: uppercase }
.net { display: flex; justify-content: space-between; gap: 1rem; margin: 0; padding: 0.5rem 0.5rem 0; border-top: 1px solid var(--foreground) }

/* Below the note, the list would change it out of sight. */
@media (max-width: 64rem) {
  aside { order: -1 }
  .scroller { max-height: 9.5rem }
}
