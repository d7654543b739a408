/* The title's link covers the whole card. */
.study { position: relative }
.study:hover { border-color: var(--primary) }
.study h2 { overflow-wrap: anywhere }
.study h2 a { color: inherit; text-decoration: none }
.study h2 a::after { content: ""; position: absolute; inset: 0 }

.study { display: flex; flex-direction: column; gap: 0.5rem }
.study > header { display: flex; align-items: start; justify-content: space-between; gap: 0.75rem }
.study-tasks { display: flex; flex: 1; flex-wrap: wrap; align-content: start; gap: 0.375rem 0.875rem; margin: 0.25rem 0 0.5rem; padding: 0; font-size: 0.8125rem; list-style: none }
.study-tasks li { margin: 0 }
