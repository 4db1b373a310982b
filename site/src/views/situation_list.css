.situations { display: grid; gap: 8px; }
header { display: flex; align-items: center; justify-content: space-between; }

.situation {
  position: relative;
  display: grid;
  gap: 5px;
  padding: 9px 12px 10px;
  border: 1px solid var(--border);
  border-radius: 10px;
  background: var(--card);
  scroll-margin-block: 4px;
}

.situation:hover { border-color: var(--input); }
.situation.open { border-color: var(--foreground); box-shadow: 0 0 0 1px var(--foreground); }

.name { position: static; padding: 0; font-weight: 600; text-align: start; overflow-wrap: anywhere; scroll-margin-top: 14px; }

/* The name's button covers its card, under the card's other buttons. */
.name::after { content: ""; position: absolute; inset: 0; }

.tally { margin: 0; color: var(--muted-foreground); font-size: 0.9em; }

.finding {
  position: relative;
  display: block;
  margin: 0;
  padding: 4px 8px;
  border-radius: 6px;
  font-size: 0.9em;
  text-align: start;
}

.finding.danger { background: var(--destructive-soft); color: var(--destructive); }
button.finding:hover { filter: brightness(0.96); text-decoration: underline; }
.tally strong { color: var(--primary-text); font-weight: 600; }
.finding.warning { background: var(--warning-soft); color: var(--warning); }

.strip { display: block; width: 100%; height: 6px; border-radius: 3px; background: var(--secondary); }
.strip rect { fill: var(--goal); }

.add-buttons { display: flex; flex-wrap: wrap; margin: 0 -8px -4px; }
.add-buttons button { position: relative; }
