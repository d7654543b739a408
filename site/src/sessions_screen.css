.start { display: flex; flex-wrap: wrap; align-items: center; justify-content: space-between; gap: 1rem 2rem }
.start form { display: flex; flex: 0 1 28rem; flex-flow: row wrap; align-items: start; gap: 0.5rem }
.start form > :global(div) { flex: 1 1 8rem }

/* This lines the button up with the field, even while that has a message under it. */
.start button { margin-block-start: 1.5625rem }
