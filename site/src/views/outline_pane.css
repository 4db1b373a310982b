.outline {
  grid-area: outline;
  display: flex;
  flex-direction: column;
  min-width: 0;
  border-inline-end: 1px solid var(--border);
}

header { display: grid; grid-template-columns: 1fr auto; align-items: center; padding: 10px 16px 6px; }
header p { grid-column: 1 / -1; margin: 2px 0 0; font-size: 0.9em; }

.lines { flex: 1; min-height: 0; padding: 2px 8px 8px; }

.line {
  display: flex;
  flex: 1;
  align-items: center;
  gap: 6px;
  min-width: 0;
  padding: 1px 6px;
  border-radius: 5px;
}

.kind { display: flex; color: var(--goal); }
.words { overflow: hidden; text-overflow: ellipsis; white-space: nowrap; }
.line small { color: var(--muted-foreground); white-space: nowrap; }
.mark { display: flex; flex: none; width: 16px; margin-inline-start: auto; }

/* A time limit moves to a second line before it takes any room from the branch's name. */
.line .limited { flex: 1 1 0; line-height: 1; white-space: normal; }
.limited span { white-space: nowrap; }

.goal .words { font-weight: 650; }
.untried .words { color: var(--muted-foreground); }

.in-control {
  background: color-mix(in oklab, var(--goal) 17%, transparent);
  box-shadow: inset 3px 0 var(--goal);
}

.in-control .mark { color: var(--goal); }
.in-control .mark :global(svg) { fill: currentColor; }

.interrupted {
  background: repeating-linear-gradient(135deg, var(--destructive-soft) 0 6px, transparent 6px 10px);
}

.change-badge {
  flex: none;
  padding: 0 7px;
  border: 1px solid var(--primary-text);
  border-radius: 99px;
  background: var(--primary-text);
  color: var(--background);
  font-size: 0.8em;
  font-weight: 600;
}

.change-badge.was { border-style: dashed; background: none; color: var(--primary-text); }

/* A line with a badge wraps, so that it loses no words. Its row grows only beyond two lines. */
.lines :global([role="treeitem"]:has(.change-badge)) { height: auto; min-height: 28px; }
.line:has(.change-badge) { flex-wrap: wrap; row-gap: 0; padding-block: 0; }

.line:has(.change-badge) .words {
  flex: 1 1 5rem;
  max-width: max-content;
  overflow: visible;
  overflow-wrap: anywhere;
  line-height: 1;
  white-space: normal;
}

.never { color: var(--muted-foreground); }
.line:has(.never) .words { text-decoration: underline dashed var(--input); text-underline-offset: 3px; }

@media (width < 1150px) {
  .outline { position: sticky; top: 0; grid-area: 2 / 1 / span 6; height: 100dvh; }
}

/* On a phone the outline comes after the timeline, and its form stays in view. */
@media (width < 800px) {
  .outline {
    position: static;
    grid-area: 6 / 1;
    height: auto;
    margin-top: 16px;
    border-inline-end: 0;
    border-top: 1px solid var(--border);
  }

  .lines { flex: none; }
}
