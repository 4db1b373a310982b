.help { width: min(40rem, 100vw - 2rem); }
h2 { outline: none; }

.kinds { display: grid; grid-template-columns: auto 1fr; gap: 6px 16px; }
.kinds dt { display: flex; align-items: center; align-self: start; gap: 6px; color: var(--foreground); font-weight: 600; }
.kinds dd { margin: 0; }
