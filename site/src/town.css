svg { width: 100%; border-radius: 8px; cursor: pointer; touch-action: none; }

.wave { fill: none; stroke: #ffd27a; stroke-width: 0.5; }
.aura { fill: #fff2; stroke: #fffa; stroke-width: 0.4; }
.figure { fill: #fff; stroke: var(--night); stroke-width: 0.4; }
.listener text { fill: #fff; font-size: 4.4px; font-weight: 700; text-anchor: middle; }

.spots { display: flex; flex-wrap: wrap; gap: 0.3rem; }
.spots button { flex: 1 1 auto; }
.spots [aria-pressed="true"] { box-shadow: inset 0 0 0 1px var(--bronze); }

.where { min-height: 2lh; }

figure { margin: 0; }
figcaption.hint { display: flex; justify-content: space-between; margin-top: 0.15rem; font-size: 0.75rem; }

.balance { display: flex; gap: 2px; align-items: end; height: 38px; }
.balance div { flex: 1; border-radius: 2px 2px 0 0; background: var(--bronze); transition: height 0.15s; }

@media (forced-colors: active) {
  .balance div { background: CanvasText; }
}

/* On a tablet the panel is wide, so the map goes beside the rest. */
@media (640px < width <= 1000px) {
  section.panel { grid-template-columns: 300px 1fr; column-gap: 1.5rem; }
  header { grid-column: 1 / -1; }
  svg { grid-row: 2 / span 3; }
  .spots, figure { align-self: start; }
  .balance { height: 90px; }
}
