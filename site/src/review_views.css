.review { display: flex; align-items: center; gap: 0.375rem; margin: auto 0 0; color: var(--muted-foreground); font-size: 0.8125rem }
.review.is-done :global(svg) { color: var(--success) }

.review.prompt {
  display: grid;
  justify-items: start;
  padding: 0.625rem 0.75rem;
  border-radius: var(--radius);
  background: var(--warning-soft);
  color: var(--foreground);
}

.waiting, .held-up { display: block }
.waiting ul, .held-up ul { display: flex; flex-wrap: wrap; gap: 0 1.5rem; margin: 0.25rem 0 0; padding: 0; list-style: none }
.waiting li, .held-up li { margin: 0 }
.held-up p { margin: 0.25rem 0 0 }
