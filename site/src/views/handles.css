/* The thumbs' inner edges point at the seconds, so the slider is a thumb wider on each side. */
.span {
  --thumb-width: var(--handle-width);
  --thumb-color: light-dark(#94700a, #e5b935);
  position: relative;
  grid-area: 1 / 2;
  margin-inline: calc(-1 * var(--handle-width));
  touch-action: pan-y pinch-zoom;
  user-select: none;
}

.span :global(input) { pointer-events: none; }
.on-handle { cursor: ew-resize; }
