.grids { display: grid; grid-template-columns: repeat(auto-fit, minmax(min(30rem, 100%), 1fr)); gap: 1rem }
.grids.is-large { grid-template-columns: minmax(0, 1fr) }
.grids > * { min-width: 0 }

.evenness { color: var(--muted-foreground); white-space: nowrap }
.evenness strong { color: var(--foreground); font-size: 1.5rem }
.warnings ul { margin: 0; padding: 0; list-style: none }

.grids header { flex-wrap: nowrap; align-items: start }
.grids hgroup { flex: 1 }
