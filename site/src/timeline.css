.timeline { min-width: 0; margin-inline: 40px 4px; }
svg[role="img"] { overflow: visible; }

text { font-size: 0.7rem; }
.tick { text-anchor: middle; }
.rule { stroke: var(--rule); }
.mud { fill: #a9683f88; stroke: #d08a58; stroke-linejoin: round; vector-effect: non-scaling-stroke; }
.first-mud { fill: none; stroke: var(--ink); stroke-dasharray: 3 3; vector-effect: non-scaling-stroke; }

.strike { fill: var(--bronze); stroke: var(--panel); }
.strike.blamed { fill: var(--harsh); stroke: #fff; stroke-width: 1.5; }
.altered { fill: none; stroke: var(--tierce); stroke-width: 2; }
.picked { fill: #ffffff22; stroke: #fff; stroke-width: 1.5; }
.pickable { cursor: pointer; }

.marker { cursor: pointer; }
.marker line { stroke: var(--dim-ink); stroke-dasharray: 2 3; }
.marker circle { fill: #454c7c; }
.marker text { fill: #fff; font-weight: 700; text-anchor: middle; }
.marker.chosen line { stroke: var(--harsh); stroke-dasharray: none; }
.marker.chosen circle { fill: #cf2139; }

/* Forced colors change the background behind this picture, but not its own colors. */
@media (forced-colors: active) {
  .timeline { --ink: CanvasText; --dim-ink: CanvasText; }
  .mud { stroke: #a9683f; }
  .picked, .strike, .strike.blamed { stroke: CanvasText; }
}
