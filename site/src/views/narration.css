/* It keeps its height as the words change, so that the timeline under it stays still. */
.narration {
  min-height: 3.2rem;
  padding: 2px 12px;
  border-inline-start: 4px solid var(--goal, var(--input));
}

p { margin: 0; }
.control { font-size: 1.05em; font-weight: 650; }
.story { color: var(--muted-foreground); }

@media (width < 600px) {
  .narration { min-height: 5.6rem; }
}
