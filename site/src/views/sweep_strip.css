.sweep { display: grid; gap: 3px; padding-top: 5px; border-top: 1px solid var(--border); font-size: 0.9em; }
header { display: flex; align-items: center; justify-content: space-between; }
p { margin: 0; }
strong { font-weight: 600; }
.newly { color: var(--primary-text); font-weight: 600; }

.values { position: relative; display: flex; height: 22px; }
.values svg { position: absolute; width: 100%; height: 100%; }
.values rect { fill: var(--input); }
.values .holds { fill: color-mix(in oklab, var(--success) 45%, var(--card)); }
.values .untested { fill: var(--muted-foreground); }
.values .breaks { fill: var(--destructive); }

/* All that a choice draws is the gap before the next bar. */
.value {
  position: relative;
  flex: 1;
  width: 0;
  min-width: 0;
  height: 100%;
  margin: 0;
  border: 0;
  border-radius: 0;
  background: linear-gradient(var(--card) 0 0) right / min(1px, 15%) 100% no-repeat;
  box-shadow: none;
  cursor: pointer;
  transition: none;
}

.value::before, .value::after { content: none; }
.value:is(:hover, :checked, :focus-visible) { z-index: 1; }
.value:is(:hover, :checked) { box-shadow: 0 0 0 2px var(--foreground); }
