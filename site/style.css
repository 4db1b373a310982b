@import "stet/look";

@palette { color: #7a4de0; gray: cool; buttons: ink }

:root { --font-size: 14px; --spacing: 3.5px; }

/* The goals' colors. src/views/goal_colors.stet lists these classes and hands them out, so add or
   remove one there too. */
.goal-0 { --goal: light-dark(#cf4470, #f27ba0); }
.goal-1 { --goal: light-dark(#17845a, #45c793); }
.goal-2 { --goal: light-dark(#2470d4, #6aa9ff); }
.goal-3 { --goal: light-dark(#b2620a, #f2a444); }
.goal-4 { --goal: light-dark(#0b7f8c, #45c4d1); }
.goal-5 { --goal: light-dark(#667a12, #b1c94a); }
.goal-6 { --goal: light-dark(#a843b0, #dc8be3); }
.goal-7 { --goal: light-dark(#80634d, #c7a58b); }

h2 { margin: 0; font-size: 1.05rem; }
dialog h2 { margin-bottom: 1rem; }

.app {
  display: grid;
  grid-template:
    "top top top" auto
    "outline stage report" minmax(0, 1fr)
    / clamp(375px, 27.5vw, 460px) minmax(0, 1fr) clamp(270px, 22vw, 360px);
  height: 100dvh;
}

.top {
  grid-area: top;
  display: flex;
  flex-wrap: wrap;
  align-items: center;
  gap: 4px 16px;
  padding: 8px 16px;
  border-bottom: 1px solid var(--border);
}

.top h1 { display: flex; align-items: center; gap: 8px; margin: 0; font-size: 1.2rem; }
.top p { margin: 0; }

.stage, .report-body {
  position: relative;
  display: flex;
  flex-direction: column;
  gap: 12px;
  padding: 12px 16px 24px;
  overflow-y: auto;
}

.stage { grid-area: stage; }
.stage > *, .report-body > * { flex: none; }

.stage > header {
  display: flex;
  flex-wrap: wrap;
  align-items: center;
  gap: 8px;
  scroll-margin-top: 12px;
}

/* The name's length doesn't size it, or renaming would move "Set up" from under the pointer. */
.stage > header h2 { flex: 1 1 12rem; overflow: hidden; text-overflow: ellipsis; white-space: nowrap; }

/* Its headline stays in place, and the rest scrolls. */
.report {
  grid-area: report;
  display: grid;
  grid-template: auto minmax(0, 1fr) / minmax(0, 1fr);
  border-inline-start: 1px solid var(--border);
  background: var(--sidebar);
}

.menu-note { display: block; padding: 2px 8px; color: var(--muted-foreground); }

/* The timeline draws its own tracks, so its sliders are only their thumbs. Their width comes from
   `handle_width` in src/views/handles.stet, which has to know where they are. */
.timeline input[type="range"] {
  appearance: none;
  height: 24px;
  border-radius: 0;
  background: none;
  cursor: ew-resize;

  &::-webkit-slider-runnable-track { height: 18px; background: none; box-shadow: none; }
  &::-moz-range-track { background: none; }
  &::-moz-range-progress { background: none; }

  &::-webkit-slider-thumb {
    appearance: none;
    width: var(--handle-width);
    height: 18px;
    margin: 0;
    border: 0;
    border-radius: 3px;
    border-image: none;
    background: var(--thumb-color);
    box-shadow: none;
  }

  &::-moz-range-thumb { width: var(--handle-width); height: 18px; border: 0; border-radius: 3px; background: var(--thumb-color); }
}

/* A narrower window scrolls as one page. The stage gives up its box, so that the report can come
   between the timeline and the long record. */
@media (width < 1150px) {
  .app { grid-template: none / 360px minmax(0, 1fr); align-content: start; height: auto; }
  .top { grid-area: auto / 1 / auto / -1; }
  .top p { display: none; }
  .stage { display: contents; }
  .stage > * { margin: 12px 16px 0; }
  .report { grid-area: auto; margin-top: 16px; border-inline-start: 0; }
  .report-body { overflow: visible; }
}

@media (width < 800px) {
  .app { grid-template: none / minmax(0, 1fr); }
}
