.workbench { display: grid; grid-template-columns: minmax(0, 1fr); align-items: start; gap: 1rem }
.orders { --gap: 0.625rem }

/* The counts stay in view while the manager works down the orders. */
@media (min-width: 60rem) {
  .workbench { grid-template-columns: minmax(0, 1fr) 22rem }
  .workbench.is-large { grid-template-columns: minmax(0, 1fr) 28rem }
  .workbench > :global(aside) { position: sticky; top: 4.5rem; max-height: calc(100dvh - 5.5rem); overflow-y: auto }
}
