.panel { display: grid; grid-template-columns: minmax(0, 1fr); gap: 0.75rem }
.panel > .alert { margin: 0 }
.panel > .card { --gap: 0.75rem; padding: 1rem }

.suggestion { border-color: var(--primary) }
.suggestion h3 { display: flex; align-items: center; gap: 0.5rem }
.suggestion ul { display: grid; gap: 0.375rem; margin: 0; padding: 0 }
.suggestion li { display: flex; align-items: baseline; justify-content: space-between; gap: 0.75rem; margin: 0 }
.move { color: var(--muted-foreground); white-space: nowrap }

.suggestion dl { display: grid; grid-template-columns: 1fr 1fr; gap: 0.5rem; margin: 0 }
.suggestion dt { color: var(--muted-foreground); font-size: 0.8125rem; font-weight: normal }
.suggestion dd { margin: 0; font-weight: 600 }
