header { display: flex; align-items: start; justify-content: space-between; gap: 1rem }
h2 { margin: 0; font-family: var(--font-heading); font-size: 1.25rem }
.tally { margin: 0; color: var(--muted-foreground) }

.chart { position: relative; display: flex; height: 4.5rem; margin-top: 0.75rem; border-bottom: 1px solid var(--muted-foreground) }
.chart:has(:focus-visible) { outline: 2px solid var(--ring); outline-offset: 3px }
.tower { display: flex; flex: 1; flex-direction: column-reverse; padding-inline: 1px }
.tower i { flex: none; background: var(--band) }
.tower.chosen { z-index: 1; border-radius: 3px; outline: 2px solid var(--foreground); pointer-events: none }

/* The slider's ends are at the middles of the first and last columns. */
.chart input {
  position: absolute;
  inset: 0;
  width: 100%;
  height: 100%;
  margin: 0;
  padding: 0 calc(50% / var(--days));
  appearance: none;
  opacity: 0;
  cursor: ew-resize;
}

.chart input::-webkit-slider-thumb { width: 1px; height: 4.5rem; border: 0; appearance: none }
.chart input::-moz-range-thumb { width: 1px; height: 4.5rem; border: 0 }

.axis { display: flex; justify-content: space-between; margin: 0.3rem 0 0.75rem; color: var(--muted-foreground); font-size: 0.72rem }

.bays {
  display: grid;
  grid-template-columns: minmax(0, 1fr);
  gap: 0.7rem;
  max-height: max(24rem, 100dvh - 23rem);
  overflow-y: auto;
}

.bay p { display: flex; justify-content: space-between; gap: 0.75rem; margin: 0 0 0.15rem; font-size: 0.8rem }
.name { overflow: hidden; text-overflow: ellipsis; white-space: nowrap }
.holding { flex: none; color: var(--muted-foreground) }
.vacant .name { color: var(--muted-foreground) }

.legend { display: flex; align-items: center; gap: 0.25rem; margin: 0.9rem 0 0; color: var(--muted-foreground); font-size: 0.72rem }
.legend :global([data-band="first"]) { margin-inline-start: 0.75rem }

.pallets { display: grid; grid-template-columns: repeat(14, 1fr); gap: 3px }
.more { grid-column: span 2; place-self: center; font-size: 0.75rem; font-weight: 600; white-space: nowrap }
