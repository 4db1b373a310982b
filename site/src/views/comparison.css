.headline { display: grid; gap: 6px; padding: 12px 16px 8px; border-bottom: 1px solid var(--border); }
.headline p { margin: 0; color: var(--muted-foreground); font-size: 0.9em; }
.headline.changed h2 { color: var(--primary-text); }

.problems { display: flex; flex-wrap: wrap; gap: 4px; order: 1; margin: 0; padding: 0; }
.problems li { margin: 0; }

.first-change {
  position: relative;
  display: grid;
  grid-template-columns: auto minmax(0, 1fr);
  align-items: baseline;
  gap: 1px 8px;
  padding: 6px 8px;
  border-radius: 6px;
  background: color-mix(in oklab, var(--primary-text) 11%, var(--card));
  font-size: 0.9em;
  text-align: start;
}

.first-change strong { grid-column: 1 / -1; color: var(--primary-text); }
.first-change:hover strong { text-decoration: underline; }
.side, .was { color: var(--muted-foreground); }
.now { font-weight: 600; }

.reason {
  grid-column: 1 / -1;
  margin-top: 4px;
  padding-top: 4px;
  border-top: 1px solid color-mix(in oklab, var(--primary-text) 25%, transparent);
  overflow-wrap: anywhere;
}
