.studies {
  display: grid;
  grid-template-columns: repeat(auto-fill, minmax(min(20rem, 100%), 1fr));
  gap: 1rem;
  padding: 0;
  list-style: none;
}

/* The title's link covers the whole card. */
.study { position: relative; margin: 0 }
.study:hover { border-color: var(--primary) }
.study h2 { overflow-wrap: anywhere }
.study h2 a { color: inherit; text-decoration: none }
.study h2 a::after { content: ""; position: absolute; inset: 0 }
