/* The title's link covers the whole card. */
.study { position: relative }
.study:hover { border-color: var(--primary) }
.study h2 { overflow-wrap: anywhere }
.study h2 a { color: inherit; text-decoration: none }
.study h2 a::after { content: ""; position: absolute; inset: 0 }

.study { display: flex; flex-direction: column; gap: 0.5rem }
.study > header { display: flex; align-items: start; justify-content: space-between; gap: 0.75rem }
.notes { flex: 1 }
