.order { display: grid; gap: 0.625rem; padding: 0.75rem 1rem }
.order.is-blocked { border-color: var(--destructive) }
.order h3 { margin: 0 }

.planned { display: flex; align-items: center; gap: 0.4rem; font-weight: normal }
.planned input { width: 4.5rem; min-height: 0; padding-block: 0.25rem }

.sequence { display: flex; flex-flow: row wrap; gap: 0.375rem; margin: 0; padding: 0; list-style: none }

.sequence > :global(li) {
  display: flex;
  align-items: center;
  gap: 0.125rem;
  min-height: 2.25rem;
  margin: 0;
  padding: 0.125rem 0.625rem 0.125rem 0.375rem;
  border: 1px solid var(--border);
  border-radius: var(--radius);
  font-size: 0.875rem;
}
