.expectations { display: grid; gap: 4px; margin: 0; padding: 0; font-size: 0.9em; list-style: none; }
li { display: flex; align-items: center; margin: 0; }
.judged { display: flex; flex: 1; flex-wrap: wrap; align-items: center; gap: 0 8px; min-width: 0; }
.edit-buttons { position: relative; display: flex; margin-inline-end: -8px; }

.verdict { display: flex; flex-wrap: wrap; align-items: center; gap: 0 4px; white-space: nowrap; }
.met { display: flex; align-items: center; gap: 2px; color: var(--success); }
.turn { color: var(--primary-text); font-weight: 600; }

.broken {
  position: relative;
  padding: 1px 4px;
  border-radius: 6px;
  background: var(--destructive-soft);
  color: var(--destructive);
  font-size: inherit;
}

.broken:hover { text-decoration: underline; }
