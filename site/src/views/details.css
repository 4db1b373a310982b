.details { display: grid; grid-template-columns: minmax(0, 1fr); gap: 8px; margin-top: 8px; }
.details :global(tr:has([aria-current="true"])) { --row-background: var(--secondary); }

/* Without this, the table would scroll sideways on a laptop. */
@media (width >= 800px) {
  .details :global(:is(td, th)) { width: auto; min-width: 0; padding-inline: 8px; white-space: normal; }
}

@media (width < 1150px) {
  .details { order: 1; margin-bottom: 24px; }
}
