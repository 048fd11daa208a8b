.streets { fill: #14172c; }
.paving { fill: #363a5c; }
.joints { fill: none; stroke: #282b49; stroke-width: 0.3; }
.roof { fill: #7c4646; }
.roof.slate { fill: #4d4a70; }
.shade { fill: #0004; }
.tree { fill: #24493f; }
.treetop { fill: #33634f; }
.basin { fill: #3f86b8; stroke: #b7b3c6; stroke-width: 1; }
.splash { fill: none; stroke: #d6efff; stroke-width: 0.6; }
.arcade { fill: #1d1f3acc; }
.column, .stone { fill: #c2b6a3; }
.spire { fill: #5aa392; }
.ridges { stroke: #27554d; stroke-width: 0.4; }
.finial { fill: #ffd27a; }

text { fill: #d5d8ee; font-size: 4.2px; font-style: italic; text-anchor: middle; }
