.expectations { display: grid; gap: 4px; margin: 0; padding: 0; font-size: 0.9em; list-style: none; }
li { display: flex; flex-wrap: wrap; align-items: center; gap: 0 8px; margin: 0; }

.outcome { display: flex; align-items: center; gap: 8px; white-space: nowrap; }
.met { display: flex; align-items: center; gap: 2px; color: var(--success); }
.turn { color: var(--primary-text); font-weight: 600; }

.broken {
  position: relative;
  padding: 1px 8px;
  border-radius: 6px;
  background: var(--destructive-soft);
  color: var(--destructive);
  font-size: inherit;
}

.broken:hover { text-decoration: underline; }
