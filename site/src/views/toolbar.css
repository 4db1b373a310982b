.toolbar { display: flex; gap: 2px; margin-inline-start: auto; }

/* A phone shows only the icons, and screen readers still get the words. */
@media (width < 600px) {
  .toolbar { flex: 1 0 100%; justify-content: space-between; }
  span { position: absolute; width: 1px; overflow: hidden; clip-path: inset(50%); }
}
