[data-tint="clear"] { --wood: #e8d3b0; }
[data-tint="faint"] { --wood: var(--faint); }
[data-tint="rough"] { --wood: var(--rough); }
[data-tint="harsh"] { --wood: var(--harsh); --glow: #f0384faa; }

.keyboard {
  --travel: 18px;
  display: grid;
  grid-template-columns: repeat(30, minmax(0, 1fr));
  grid-auto-rows: 100px;
  padding-bottom: 6px;
  background:
    repeating-linear-gradient(0.6deg, #0000 0 7px, #0000001c 8px 9px, #ffffff06 10px 15px),
    linear-gradient(#4b2c19, #311b10);
  box-shadow: inset 0 3px 0 #7b4e2b, inset 0 10px 14px -6px #000a;
  user-select: none;
  -webkit-user-select: none;
}

.baton {
  position: relative;
  grid-column: var(--column) / span 2;
  grid-row: 2;
  padding: 0;
  border-radius: 8px;
  background: none;
  cursor: grab;
  touch-action: none;
  -webkit-tap-highlight-color: transparent;
}

.baton:active { cursor: grabbing; }
.baton.sharp { grid-row: 1; }

/* The wire that runs up to the clapper. */
.baton::before {
  content: "";
  position: absolute;
  inset: -100px auto calc(100% - 10px) calc(50% - 0.5px);
  width: 1px;
  background: #d9cfbb55;
  pointer-events: none;
}

.baton.sharp::before { top: 0; }

/* The slot that the baton slides down. */
.baton::after {
  content: "";
  position: absolute;
  inset: 8px auto auto calc(50% - 10px);
  width: 20px;
  height: 38px;
  border-radius: 3px;
  background: #120904;
  box-shadow: 0 1px 0 #7b4e2b88;
}

/* The rod casts the shadow and the glow, which the handle's outline would cut off. */
.rod {
  position: absolute;
  z-index: 1;
  inset: 10px 0 auto;
  filter: drop-shadow(0 5px 3px #000a) drop-shadow(0 0 7px var(--glow, #0000));
  translate: 0 calc(var(--drop) * var(--travel));
}

.handle {
  display: flex;
  flex-direction: column;
  align-items: center;
  justify-content: end;
  width: min(31px, 84%);
  height: 70px;
  margin-inline: auto;
  padding-bottom: 11px;
  background:
    linear-gradient(#2a1308dd, #0000 34%),
    linear-gradient(90deg, #4a230b88, #0000 28%, #ffffff38 42%, #0000 62%, #4a230b99),
    repeating-linear-gradient(92deg, #0000 0 3px, #5b2f101c 4px 5px),
    var(--wood);
  clip-path: polygon(
    72% 0%, 73% 14%, 80% 34%, 91% 56%, 98% 72%, 99% 81%, 95% 89%,
    85% 95%, 69% 99%, 50% 100%, 31% 99%, 15% 95%, 5% 89%, 1% 81%,
    2% 72%, 9% 56%, 20% 34%, 27% 14%, 28% 0%
  );
  color: #1d0e06;
  line-height: 1;
  transition: background-color 0.15s;
}

.baton:hover .handle { filter: brightness(1.1); }
.baton.returning .handle { filter: brightness(0.72); }

.mark { height: 17px; font-size: 1rem; font-weight: 700; }
.note { font-size: 0.68rem; font-weight: 700; letter-spacing: -0.04em; }

.key {
  position: absolute;
  inset: auto 0 2px;
  color: #d2b993;
  font-size: 0.7rem;
  text-align: center;
}

.legend {
  display: flex;
  flex-wrap: wrap;
  gap: 0.2rem 0.9rem;
  margin: 0;
  padding: 0;
  list-style: none;
}

.legend li { display: flex; gap: 0.35rem; align-items: center; margin: 0; }

.swatch {
  width: 16px;
  height: 16px;
  border-radius: 50%;
  background: var(--wood);
  color: #26130a;
  font-weight: 700;
  line-height: 16px;
  text-align: center;
}

@media (forced-colors: active) {
  .swatch { outline: 1px solid; }
}

@media (hover: none) {
  .key { display: none; }
}

/* On a phone, the upper octave goes above the lower one, so that a finger fits each baton. */
@media (max-width: 640px) {
  .keyboard { grid-template-columns: repeat(16, minmax(0, 1fr)); grid-auto-rows: 86px; }
  .baton { grid-column: calc(var(--column) + 1) / span 2; grid-row: 4; }
  .baton.sharp { grid-row: 3; }
  .baton.upper { grid-column: calc(var(--column) - 14) / span 2; grid-row: 2; }
  .baton.upper.sharp { grid-row: 1; }
  .baton::before, .key { display: none; }
}
