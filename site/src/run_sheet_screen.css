.sheet { max-width: 46rem }
.steps { margin: 0; padding: 0; list-style: none }

.step { display: flex; flex-wrap: wrap; align-items: start; gap: 0.625rem 1rem; margin: 0; padding-block: 0.875rem; border-block-start: 1px solid var(--border); break-inside: avoid }
.about { display: grid; flex: 1; gap: 0.125rem; min-width: 0 }
.about > * { margin: 0 }
.position { width: 1.75rem; color: var(--muted-foreground); font-size: 1.25rem; line-height: 1.2; text-align: end }
.outcome { display: flex; align-items: center; gap: 0.5rem }

.unsaved { flex: 1; font-size: 0.875rem; text-align: end }

.ending { --gap: 0.625rem }
.ending p { margin: 0 }
.ending button { width: 100%; min-height: 2.75rem }

/* On a phone, the buttons get a row to themselves. */
@media (max-width: 40rem) {
  .outcome.is-open { flex-basis: 100% }
}

@media print {
  .sheet button, .outcome, .unsaved { display: none }
}
