fieldset { display: grid; justify-items: start; gap: 0.4rem; min-width: 0; margin: 0; padding: 0.75rem; border: 1px solid var(--rule); border-radius: var(--radius) }
legend { margin: 0; padding-inline: 0.3rem }
p { margin: 0 }

.step { display: flex; align-items: center; gap: 0.35rem; max-width: 100%; white-space: nowrap }
.step input { flex: none; width: clamp(3.5rem, 16vw, 5.5rem); padding-inline: 0.5rem }
