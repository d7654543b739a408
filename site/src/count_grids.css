.grid-box { overflow-x: auto }
.counts { width: 100%; border-collapse: separate; border-spacing: 2px; font-variant-numeric: tabular-nums }
.counts :is(th, td) { height: 2.125rem; padding: 0 0.25rem; border: 0; text-align: center; vertical-align: middle }
.counts thead th { color: var(--muted-foreground); font-size: 0.8125rem; font-weight: 500 }
.counts tbody th { width: 1%; color: var(--foreground); font-size: 0.875rem; font-weight: normal }
.counts tbody th.named { padding-inline-end: 0.75rem; text-align: start; white-space: nowrap }
.corner { display: block; text-align: end }
.total { font-weight: 600 }
.itself, .mean { color: var(--muted-foreground) }

.counts.is-dense :is(th, td) { min-width: 0; height: 1.625rem; padding: 0 1px; font-size: 0.6875rem }

/* Vermilion and indigo can be told apart with any kind of color vision. */
.count, .key { border-radius: 3px; background-color: var(--muted); print-color-adjust: exact }
.count { min-width: 1.875rem }
.over { background-color: hsl(12 85% 55% / calc(0.12 + 0.5 * var(--shade))) }
.under { background-color: hsl(218 70% 55% / calc(0.1 + 0.35 * var(--shade))) }

.ruled-out {
  background-color: transparent;
  background-image: repeating-linear-gradient(135deg, hsl(0 0% 50% / 0.25) 0 1.5px, transparent 1.5px 6px);
}

.legend { display: flex; flex-wrap: wrap; gap: 0.25rem 1rem; margin: 0; padding: 0; color: var(--muted-foreground); font-size: 0.8125rem }
.legend li { display: flex; align-items: center; gap: 0.375rem; margin: 0 }
.key { --shade: 0.7; width: 0.875rem; height: 0.875rem; border: 1px solid var(--border) }

/* A phone has room for the counts or the names, but not for both. */
@media (max-width: 36rem) {
  .named :global(.task-name > :last-child) { display: none }
  .counts tbody th.named { padding-inline-end: 0.25rem }
  .corner { font-size: 0.625rem }
}
