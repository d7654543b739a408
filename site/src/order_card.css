.order { display: grid; gap: 0.625rem; padding: 0.75rem 1rem }
.order.is-blocked { border-color: var(--destructive) }
.order > header, .order > header > .row { align-items: center }
.order h3 { flex: none; margin: 0 }

.planned { display: flex; align-items: center; gap: 0.4rem; font-weight: normal }
.planned input { width: 4.5rem; min-height: 0; padding-block: 0.25rem }

/* Every order has the same columns, so together they read as a square. */
.sequence {
  display: grid;
  grid-template-columns: repeat(auto-fit, minmax(5.75rem, 1fr));
  gap: 0.375rem;
  counter-reset: position;
  margin: 0;
  padding: 0;
  list-style: none;
}

.sequence > :global(li) { position: relative; display: grid; align-items: stretch; min-width: 0; margin: 0; padding: 0; border: 0 }
.sequence > :global(li) > :global(button) { position: absolute; z-index: 1; inset-block-start: 0.125rem; inset-inline-end: 0.125rem }
.sequence > :global(li) > :global(div) { display: grid }

.unrun { margin: 0; font-size: 0.875rem }
