svg { width: 100%; border-radius: 8px; cursor: pointer; touch-action: none; }

.wave { fill: none; stroke: #ffd27a; stroke-width: 0.5; }
.aura { fill: #fff3; stroke: #fff; stroke-width: 0.5; }
.shoulders { fill: #fff; }
.head { fill: #7a3f22; }

.spots { display: flex; flex-wrap: wrap; gap: 0.3rem; }
.spots button { flex: 1 1 auto; }

.where { min-height: 2lh; }

figure { margin: 0; }
figcaption { display: flex; justify-content: space-between; margin-top: 0.15rem; font-size: 0.75rem; }

.balance { display: flex; gap: 2px; align-items: end; height: 38px; }
.balance div { flex: 1; border-radius: 2px 2px 0 0; background: var(--bronze); transition: height 0.15s; }
