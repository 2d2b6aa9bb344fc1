@import "stet/look";

@palette { color: #0f5f6b; gray: warm }

:root {
  --radius: 0.5rem;
  --font-heading: "Iowan Old Style", "Palatino Linotype", Georgia, "Liberation Serif", serif;
  --desk: light-dark(#f3eee4, #171614);
  --paper: light-dark(#fffefb, #22201d);
  --rule: light-dark(#e5dece, #3b3833);
  --wash: light-dark(#f8f4ea, #2b2925);
  --night: #12343b;
}

html, body { background: var(--desk); font-variant-numeric: tabular-nums }

/* Storage warms from green to plum as it gets dearer. */
[data-band="free"] { --band: #5fb8a0 }
[data-band="first"] { --band: #e8bd5a }
[data-band="second"] { --band: #e2803a }
[data-band="third"] { --band: #c23f36 }
[data-band="fourth"] { --band: #8a3a78 }
[data-band="flat"] { --band: #7692ad }

.swatch {
  display: inline-block;
  flex: none;
  width: 0.6rem;
  height: 0.6rem;
  border-radius: 2px;
  background: var(--band);
  print-color-adjust: exact;
}

.panel {
  --background: var(--paper);
  padding: 1.25rem;
  border: 1px solid var(--rule);
  border-radius: 0.75rem;
  background: var(--paper);
}

[role="tablist"] { margin-bottom: 1rem }

.workspace { display: grid; grid-template-columns: minmax(0, 1fr) 27rem; align-items: start; gap: 1.25rem }
.workspace > aside { position: sticky; top: 1rem; display: grid; grid-template-columns: minmax(0, 1fr); gap: 1.25rem }

@media (max-width: 64rem) {
  .workspace { grid-template-columns: minmax(0, 1fr) }
  .workspace > aside { position: static }
}

/* A form hangs from the top, so that its fields stay put as messages come and go. */
@media (min-width: 40rem) {
  .form-dialog { width: 34rem; max-height: 92dvh; margin-top: 6dvh }
}

.form-dialog .effect { white-space: pre-line }
.form-dialog .alert { overflow-wrap: anywhere }
.form-dialog h2 { font-family: var(--font-heading); font-size: 1.4rem }

.fields { display: grid; grid-template-columns: repeat(2, minmax(0, 1fr)); align-items: end; gap: 0.85rem 1rem }
.fields .across { grid-column: 1 / -1 }
.fields .aside-note { margin: 0; font-size: 0.8rem }

@media print {
  html, body { background: none }
  .workspace { display: block }
  .screen-only { display: none !important }
}
