.task > header { display: flex; align-items: start; gap: 0.65rem }
.task > header > div { flex: 1; min-width: 0 }
.task > header > :global(.letter) { font-size: 1.4rem }
.byline { font-size: 0.875em }
.task h3, .byline { margin: 0 }
.task h3 { font-size: 1rem; line-height: 1.25 }
.task { display: flex; flex-direction: column; gap: 0.75rem }
