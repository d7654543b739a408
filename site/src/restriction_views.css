.restrictions { display: grid; gap: 0.5rem; justify-items: start; padding-block-start: 0.75rem; border-block-start: 1px solid var(--border) }
.restrictions h4 { margin: 0; color: var(--muted-foreground); font-size: 0.8125rem; font-weight: 500 }
.restrictions ul { display: grid; gap: 0.5rem; width: 100%; margin: 0; padding: 0; list-style: none }
.restrictions ul:empty { display: none }

.restriction { display: flex; align-items: start; justify-content: space-between; gap: 0.5rem; margin: 0 }
.restriction small { display: block; margin-inline-start: 1.7rem }

.bare { gap: 0.375rem; padding: 0; border: 0 }

.broken { display: grid; gap: 0.25rem; margin: 0; padding: 0; color: var(--destructive); font-size: 0.875rem }
.broken li { display: flex; gap: 0.4rem; margin: 0; overflow-wrap: anywhere }
.broken :global(svg) { flex: none; margin-block-start: 0.2em }
