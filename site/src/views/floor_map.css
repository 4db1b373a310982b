/* The floor is a night scene in both light and dark mode. */
.floor {
  color-scheme: dark;
  background: #151b26;
  color: #dfe6f2;
  border-radius: 12px;
  padding: 6px 6px 10px;
}

svg { display: block; width: 100%; max-height: 30vh; min-height: 130px; }
text { text-anchor: middle; }

.tile { fill: #222b3b; }
.paint { fill: #8390a8; font-size: 11px; letter-spacing: 0.14em; text-transform: uppercase; }
.rack { fill: #10151e; stroke: #334059; }
.box { fill: #4a4336; }
.station { fill: #2c3850; stroke: #53648a; }
.station-name { fill: #c3cde0; font-size: 14px; font-weight: 600; }
.roller { stroke: #8b9bbd; stroke-width: 3; stroke-linecap: round; }
.tote { fill: #e2b26b; stroke: #7d5a20; stroke-width: 1.5; }
.tote.slippery { fill: #8fdcf5; stroke: #2d7f9b; }
.bolt { fill: #ffd447; }
.bolt.off { fill: none; stroke: #ff7a70; stroke-width: 1.5; }

.barrier path { stroke-width: 11; }
.board { stroke: #ffd447; }
.stripes { stroke: #c8352b; stroke-dasharray: 8.3; }

.route {
  fill: none;
  stroke: var(--goal);
  stroke-width: 4;
  stroke-dasharray: 0 11;
  stroke-linecap: round;
}

.robot, .ghost-robot { transition: translate linear; }
.ghost-robot rect { fill: #2b2450; stroke: #c3adff; stroke-width: 2; stroke-dasharray: 5 4; }
.ghost-robot text { fill: #d9ccff; font-size: 12px; }
.wheel { stroke: #05070b; stroke-width: 6; stroke-linecap: round; }
.body { fill: var(--goal, #9aa5b8); stroke: #fff; stroke-width: 2; }
.visor { fill: #10151e; }
.eyes { stroke: #fff; stroke-width: 4; stroke-linecap: round; }
.person { fill: #ffb4a8; stroke: #151b26; stroke-width: 2; }
.pulse { fill: #ffd44722; stroke: #ffd447; stroke-width: 2; }
.pulse.siren { fill: #ff7a7022; stroke: #ff7a70; }
.pulse.lift { fill: #e2b26b22; stroke: #e2b26b; }

@media (prefers-reduced-motion: no-preference) {
  .pulse { animation: pulse 0.9s ease-out infinite; }
}

@keyframes pulse {
  to { scale: 1.35; opacity: 0; }
}

.readings {
  display: flex;
  flex-wrap: wrap;
  align-items: center;
  gap: 4px 16px;
  min-height: 24px;
  margin: 0;
  padding: 0 12px;
  list-style: none;
  font-variant-numeric: tabular-nums;
}

.readings li { display: flex; align-items: center; gap: 8px; margin: 0; }
.readings meter { width: 56px; }
.trouble { padding: 1px 10px; border-radius: 99px; background: #4a3a10; color: #ffd447; }

@media (width < 600px) {
  .readings { gap: 2px 10px; min-height: 44px; align-content: start; font-size: 0.9em; }
}
