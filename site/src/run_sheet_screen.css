.sheet { max-width: 46rem }
.steps { margin: 0; padding: 0; list-style: none }

.step { display: flex; gap: 1rem; margin: 0; padding-block: 0.875rem; border-block-start: 1px solid var(--border); break-inside: avoid }
.step > div { display: grid; flex: 1; gap: 0.125rem; min-width: 0 }
.step > div > * { margin: 0 }
.step.is-done > :not(input) { opacity: 0.5 }
.step input { flex: none; width: 1.5rem; height: 1.5rem }
.position { width: 1.75rem; color: var(--muted-foreground); font-size: 1.25rem; line-height: 1.2; text-align: end }

@media print {
  .sheet button { display: none }
}
