.inspector {
  display: grid;
  gap: 8px;
  padding: 8px 16px 12px;
  border-top: 1px solid var(--border);
  background: var(--sidebar);
}

.buttons { display: flex; align-items: center; gap: 2px; }
.done { margin-inline-start: auto; }

.fields { display: flex; flex-wrap: wrap; align-items: end; gap: 8px; }
.fields > :global(*) { flex: 1 1 6rem; min-width: 0; margin: 0; }
.fields :global(:is(select, input:not([type="checkbox"]))) { width: 100%; }
.fields > :global(:is(small, .whole-row)) { flex-basis: 100%; }
.fields > :global(.one-line) { display: flex; flex-direction: row; align-items: center; gap: 8px; }
.fields > :global(.one-line input[type="number"]) { width: 6rem; margin: 0; }
.fields > :global(small) { color: var(--muted-foreground); }

@media (width < 1150px) {
  .inspector { position: sticky; bottom: 0; }
}
