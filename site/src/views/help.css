.help { width: min(40rem, 100vw - 2rem); }
h2 { outline: none; }
h2 + p { color: inherit; }

.kinds { display: grid; grid-template-columns: auto 1fr; align-items: center; gap: 6px 16px; }
.kinds dt { display: flex; align-items: center; gap: 6px; color: var(--foreground); font-weight: 600; }
.kinds dd { margin: 0; }
