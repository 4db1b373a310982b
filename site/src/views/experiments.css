.experiments { display: grid; gap: 4px; }

button {
  justify-content: start;
  background: color-mix(in oklab, var(--primary-text) 11%, var(--card));
  color: var(--primary-text);
  font-size: 0.93em;
  text-align: start;
  white-space: normal;
}

button:hover { background: color-mix(in oklab, var(--primary-text) 18%, var(--card)); }
