.details { display: grid; grid-template-columns: minmax(0, 1fr); gap: 8px; margin-top: 8px; }
.details :global(tr:has([aria-current="true"])) { --row-background: var(--secondary); }
.details :global(table) { width: 100%; table-layout: auto; }
.details :global(:is(td, th)) { width: auto; min-width: 0; padding-inline: 8px; white-space: normal; }
