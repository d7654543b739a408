.letter {
  display: inline-grid;
  flex: none;
  place-items: center;
  width: 1.55em;
  height: 1.55em;
  border-radius: 0.3em;
  background: hsl(var(--hue) 75% 55% / 0.32);
  color: var(--foreground);
  font-weight: 650;
  line-height: 1;
  print-color-adjust: exact;
}

.task-name { display: inline-flex; align-items: baseline; gap: 0.4em; min-width: 0 }
.task-name > :last-child { overflow-wrap: anywhere }

.tile {
  display: grid;
  align-content: start;
  gap: 0.25rem;
  padding: 0.4rem 0.5rem;
  border-radius: var(--radius);
  background: hsl(var(--hue) 75% 55% / 0.12);
  font-size: 0.8125rem;
  line-height: 1.25;
  overflow-wrap: anywhere;
}

/* The position is written out, since a long order wraps onto several lines. */
.tile { grid-template-columns: auto 1fr; align-items: center; counter-increment: position }
.tile::after { content: counter(position); grid-area: 1 / 2; color: var(--muted-foreground); font-size: 0.75rem }
.tile > :last-child { grid-area: 2 / 1 / 3 / 3 }
.tile.is-marked { outline: 2px dashed var(--primary-text); outline-offset: -2px }
