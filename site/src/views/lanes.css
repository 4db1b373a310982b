.lane {
  display: grid;
  grid-template-columns: var(--label-width) minmax(0, 1fr);
  align-items: center;
  font-size: 0.9em;
}

.lane-label { overflow: hidden; padding-inline-end: 8px; text-overflow: ellipsis; white-space: nowrap; }

.track {
  position: relative;
  height: var(--lane-height, 20px);
  border-radius: 4px;
  background: var(--secondary);
  cursor: ew-resize;
  touch-action: pan-y;
  user-select: none;
}

.bar {
  position: absolute;
  inset-block: 0;
  border-radius: 3px;
  background: var(--goal);
}
