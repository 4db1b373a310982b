.sweep { display: grid; gap: 3px; padding-top: 5px; border-top: 1px solid var(--border); font-size: 0.9em; }
header { display: flex; align-items: center; justify-content: space-between; }
p { margin: 0; }
strong { font-weight: 600; }
.newly { color: var(--primary-text); font-weight: 600; }

.values { position: relative; display: flex; align-items: end; height: 22px; }

/* A value that breaks is taller as well as red. */
.value {
  --fill: var(--input);
  --height: 55%;
  flex: 1;
  width: 0;
  min-width: 0;
  height: 100%;
  margin: 0;
  border: 0;
  border-radius: 0;
  background: linear-gradient(var(--fill) 0 0) bottom / max(100% - 1px, 85%) var(--height) no-repeat;
  box-shadow: none;
  cursor: pointer;
  transition: none;
}

.value::before, .value::after { content: none; }
.value:is(:hover, :checked, :focus-visible) { z-index: 1; }
.value:is(:hover, :checked) { box-shadow: 0 0 0 2px var(--foreground); }

.done .value { --fill: color-mix(in oklab, var(--success) 45%, var(--card)); }
.done .value.breaks { --fill: var(--destructive); --height: 100%; }
