.variant {
  display: grid;
  flex: 1 0 100%;
  gap: 4px;
  min-width: 0;
  padding: 6px 12px 8px;
  border: 2px dashed var(--primary-text);
  border-radius: 10px;
}

header { display: flex; flex-wrap: wrap; align-items: center; gap: 4px; }
h3 { flex: 1 1 12rem; margin: 0; color: var(--primary-text); font-size: 1em; }

.findings { display: flex; flex-wrap: wrap; align-items: start; gap: 6px 12px; }
.findings > :global(*) { flex: 1 1 15rem; }
.findings > div { display: grid; gap: 4px; }
