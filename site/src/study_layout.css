.sections { display: flex; gap: clamp(1rem, 4vw, 1.5rem); overflow-x: auto; border-block-end: 1px solid var(--border) }

.sections a {
  padding-block: 0.5rem;
  border-block-end: 2px solid transparent;
  color: var(--muted-foreground);
  font-weight: 500;
  text-decoration: none;
}

.sections a:hover { color: var(--foreground) }
.sections a[aria-current] { border-color: var(--primary-text); color: var(--foreground) }

header { flex-wrap: nowrap; align-items: start; margin-block-end: 0.75rem }
header hgroup { flex: 1; min-width: 0 }
header button { flex: none }

@media print {
  header button { display: none }
}
