.transport { display: flex; align-items: center; gap: 4px; margin-inline-start: auto; }
.play { min-width: 5.5rem; }

.clock {
  min-width: 3.4rem;
  font-size: 1.25rem;
  font-weight: 650;
  font-variant-numeric: tabular-nums;
  text-align: center;
}

select { width: auto; }
