.timeline {
  --label-width: 10.5rem;
  position: relative;
  display: grid;
  gap: 3px;
  padding-inline-end: 14px;
}

.timeline > h3 { margin: 6px 0 0; }

.timeline :global(h3) {
  color: var(--muted-foreground);
  font-size: 0.75em;
  letter-spacing: 0.06em;
  text-transform: uppercase;
}

.ruler { position: relative; height: 38px; margin: 0 0 -26px var(--label-width); }
.ruler::before { content: ""; position: absolute; inset: 25px 0 auto; border-top: 2px solid var(--border); }

.tick {
  position: absolute;
  translate: -50%;
  color: var(--muted-foreground);
  font-size: 0.8em;
  font-variant-numeric: tabular-nums;
}

/* The slider sticks out by half a thumb on each side, so that the thumb's middle is on the cursor. */
.ruler input {
  --thumb-color: var(--foreground);
  position: absolute;
  z-index: 2;
  inset: 14px calc(var(--handle-width) / -2) auto;
  width: calc(100% + var(--handle-width));
  max-width: none;
  margin: 0;
}

.overlay { position: absolute; inset: 28px 14px 0 var(--label-width); pointer-events: none; }
.cursor { position: absolute; inset-block: 0; width: 2px; translate: -1px; background: var(--foreground); }

.goal-lanes { position: relative; display: grid; gap: 3px; margin-bottom: 3px; }
.goal-lane { --lane-height: 15px; }
.flurries { position: absolute; inset: 0 0 0 var(--label-width); pointer-events: none; }

.flurry {
  position: absolute;
  inset-block: -2px;
  container-type: inline-size;
  border-radius: 4px;
  outline: 2px solid var(--warning-mark);
}

.flurry small { position: absolute; bottom: calc(100% + 2px); right: 0; color: var(--warning); font-weight: 600; white-space: nowrap; }

@container (width < 60px) {
  .flurry small { visibility: hidden; }
}

.run {
  container-type: inline-size;
  overflow: hidden;
  outline: 1px solid var(--background);
  color: var(--background);
  font-size: 0.85em;
  font-weight: 600;
  line-height: 20px;
}

.run span { display: block; overflow: hidden; padding-inline: 3px; text-overflow: ellipsis; white-space: nowrap; }

@container (width < 40px) {
  .run span { visibility: hidden; }
}

.run.failed, .run.out_of_time {
  background: color-mix(in oklab, var(--goal) 22%, var(--background));
  box-shadow: inset -3px 0 var(--destructive);
  color: var(--foreground);
}

.stopping {
  background: repeating-linear-gradient(135deg, var(--destructive) 0 2px, var(--destructive-soft) 2px 4px);
}

.battery { --lane-height: 34px; }
.battery svg { display: block; width: 100%; height: 100%; overflow: visible; }
.battery polygon { fill: color-mix(in oklab, var(--foreground) 12%, transparent); }

.battery polyline {
  fill: none;
  stroke: var(--foreground);
  stroke-width: 1.5;
  vector-effect: non-scaling-stroke;
}

.before { color: var(--primary-text); font-weight: 600; }
.before .run { background: color-mix(in oklab, var(--goal) 30%, var(--background)); color: var(--foreground); }

/* All that comes after the first change is tinted, since any of it may differ. */
.since-change {
  position: absolute;
  inset-block: 0;
  right: 0;
  border-left: 2px dashed var(--primary-text);
  background: color-mix(in oklab, var(--primary-text) 6%, transparent);
}

@media (width < 600px) {
  .timeline { --label-width: 7.5rem; }
}
