svg { width: 100%; }

.moon { fill: #f6eccd; opacity: 0.85; }
.skyline { fill: #211a38; }
.wire { stroke: #d9cfbb55; stroke-width: 1; }
.beam { fill: #33200f; stroke: #5d3b1e; }
.moldings { fill: none; stroke: #2a1a08; stroke-width: 1.6; opacity: 0.45; }
.clapper { fill: #b9b6c4; stroke: #8b8898; stroke-width: 4; stroke-linecap: round; }
.ripple { fill: none; stroke: #ffe3a3; stroke-width: 2.5; }

@media (prefers-reduced-motion: reduce) {
  .ripple { display: none; }
}
