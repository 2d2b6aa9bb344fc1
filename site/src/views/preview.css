h2 { margin: 0; font-family: var(--font-heading); font-size: 1.25rem }

.teaser { display: flex; align-items: center; justify-content: space-between; padding-block: 0.8rem; text-align: start }
.teaser:hover { border-color: var(--primary) }
.teaser span { display: grid }
.teaser small { color: var(--muted-foreground); font-size: 0.85rem; font-weight: 400 }
.teaser strong { font-size: 1.25rem }

.preview { padding: 1.5rem 1.75rem; border: 1.5px dashed var(--muted-foreground) }
.preview h2 { font-size: 1.6rem }
.premise { margin: 0.25rem 0 0 }

.months { display: grid; margin: 0.6rem -0.5rem }
.month { display: grid; grid-template-columns: 5.25rem 1fr minmax(5rem, auto); align-items: center; gap: 0.5rem; padding: 0.35rem 0.5rem; border-radius: var(--radius); text-align: start }
.month i { display: block; height: 0.8rem; border-radius: 2px; background: color-mix(in srgb, var(--primary) 35%, transparent) }
.month:hover, .month[aria-pressed="true"] { background: var(--wash) }
.month[aria-pressed="true"] { font-weight: 700 }
.month[aria-pressed="true"] i { background: var(--primary) }
.cost { text-align: end }
.so-far { margin: 0 }

.rise { flex: none }

@media (max-width: 40rem) {
  .preview { padding: 1rem }
}
