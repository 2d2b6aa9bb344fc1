.strip { display: grid; grid-auto-flow: column; grid-auto-columns: minmax(0, 1fr) }

.day {
  position: relative;
  display: grid;
  grid-template-columns: minmax(0, 1fr);
  gap: 0;
  border-radius: 4px;
  font-size: 0.68rem;
  font-weight: 400;
  text-align: center;
  cursor: pointer;
  print-color-adjust: exact;
}

.day input { position: absolute; z-index: 1; inset: 0; width: 100%; height: 100%; margin: 0; opacity: 0; cursor: inherit }
.day:hover, .day:has(:checked) { background: color-mix(in srgb, var(--foreground) 9%, transparent) }
.day:has(:focus-visible) { outline: 2px solid var(--ring) }

.column {
  display: flex;
  flex-direction: column;
  justify-content: end;
  box-sizing: content-box;
  height: 4.5rem;
  padding: 1.2rem 1.5px 0;
  border-bottom: 1px solid var(--muted-foreground);
}

.count { flex: none; align-self: center; line-height: 1.1rem; white-space: nowrap }

/* Long numbers would run into each other, so only the day that's pointed at has one. */
.crowded .day:not(:hover, :has(:checked)) .count { visibility: hidden }

.bar {
  flex: none;
  background: linear-gradient(transparent 1px, var(--band) 1px) 0 0 / 100% calc(100% / var(--blocks));
  transition: height 0.25s;
}

.date { margin-top: 2px; border-radius: 4px; line-height: 1.2rem }
.weekend .date { color: var(--muted-foreground); font-style: italic }
.day:has(:checked) .date { background: var(--foreground); color: var(--paper); font-weight: 700 }

.glance { display: flex; align-items: end; gap: 1px; height: 1.6rem; border-bottom: 1px solid var(--rule) }
.glance i { flex: 1; background: var(--band) }

/* Where a month won't fit in a row, it folds into three. */
@container (max-width: 34rem) {
  .strip { grid-auto-flow: row; grid-template-columns: repeat(11, minmax(0, 1fr)); row-gap: 0.25rem }
  .column { height: 2.75rem }
}
