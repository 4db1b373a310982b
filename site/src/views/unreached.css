.unreached, .workless { display: grid; gap: 8px; margin-top: 4px; }
p { margin: 0; }

button {
  display: grid;
  justify-content: start;
  gap: 0;
  padding: 7px 12px;
  border: 1px dashed var(--input);
  border-radius: 10px;
  text-align: start;
  overflow-wrap: anywhere;
}

strong { font-weight: 600; }
small { color: var(--muted-foreground); }
