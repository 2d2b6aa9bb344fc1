.top-bar {
  display: flex;
  align-items: center;
  gap: 0.25rem;
  min-height: 3.25rem;
  padding-inline: max(1.5rem, (100% - 82rem) / 2 + 1.5rem);
  background: var(--night);
  color: #f6efdf;
}

.brand {
  display: flex;
  align-items: center;
  gap: 0.6rem;
  margin-inline-end: auto;
  font-weight: 600;
  white-space: nowrap;
}

.brand :global(svg) { color: #e8bd5a }

.top-bar > :global(button:enabled) { color: inherit }

.notice {
  margin: 0;
  padding: 0.3rem 1rem;
  background: color-mix(in srgb, #e8bd5a 28%, var(--desk));
  font-size: 0.85rem;
  text-align: center;
}

.notice button { font-size: inherit }

@media (max-width: 40rem) {
  .top-bar { gap: 0; padding-inline: 0.75rem 0.25rem }
  .brand :global(svg) { display: none }
}
