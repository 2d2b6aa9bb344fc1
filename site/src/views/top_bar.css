.top-bar {
  display: flex;
  align-items: center;
  gap: 0.25rem;
  min-height: 3.25rem;
  padding-inline: max(1rem, (100% - 82rem) / 2 + 1.5rem);
  background: var(--night);
  color: #f6efdf;
}

.brand {
  display: flex;
  align-items: center;
  gap: 0.6rem;
  margin-inline-end: auto;
  font-weight: 600;
  white-space: nowrap;
}

.brand :global(svg) { color: #e8bd5a }
