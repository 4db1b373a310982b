.heading { display: flex; align-items: center; justify-content: space-between; width: var(--label-width); min-height: 24px; padding-inline-end: 8px; }
.heading h3 { margin: 0; }
.choice { display: grid; padding-block: 4px; line-height: 1.3; }
.choice small, .calm { color: var(--muted-foreground); }
.calm { margin: 0; font-size: 0.9em; }

.event {
  position: relative;
  display: grid;
  grid-template-columns: var(--label-width) minmax(0, 1fr);
  align-items: center;
  min-height: 24px;
  font-size: 0.9em;
}

.event-label { display: flex; align-items: center; justify-content: space-between; padding-inline-end: 16px; }
.event-label span { line-height: 1.1; }
.event-label button { flex: none; }

.band-track { position: relative; grid-area: 1 / 2; height: 18px; border-radius: 4px; background: var(--secondary); }

.band {
  position: absolute;
  inset-block: 0;
  background: light-dark(#ffdf78, #66500f);
  text-align: center;
}

.times { display: block; color: var(--foreground); line-height: 18px; white-space: nowrap; }
.times.left { position: absolute; right: calc(100% + 16px); }
.times.right { position: absolute; left: calc(100% + 16px); }
