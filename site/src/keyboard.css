[data-tint="clear"] { --wood: #ecdcb9; }
[data-tint="faint"] { --wood: var(--faint); }
[data-tint="rough"] { --wood: var(--rough); --glow: #f5793b55; }
[data-tint="harsh"] { --wood: var(--harsh); --glow: #f0384faa; }

.keyboard {
  --travel: 18px;
  display: grid;
  grid-template-columns: repeat(30, minmax(0, 1fr));
  grid-auto-rows: 92px;
  padding-bottom: 4px;
  background:
    repeating-linear-gradient(0.6deg, #0000 0 7px, #0000001c 8px 9px, #ffffff06 10px 15px),
    linear-gradient(#4b2c19, #311b10);
  box-shadow: inset 0 3px 0 #7b4e2b, inset 0 10px 14px -6px #000a;
  user-select: none;
  -webkit-user-select: none;
}

.baton {
  position: relative;
  grid-column: var(--column) / span 2;
  grid-row: 2;
  padding: 0;
  border-radius: 8px;
  background: none;
  cursor: grab;
  touch-action: none;
  -webkit-tap-highlight-color: transparent;
}

.baton:active { cursor: grabbing; }
.baton.sharp { grid-row: 1; }

/* The wire that runs up to the clapper. */
.baton::before {
  content: "";
  position: absolute;
  inset: -92px auto calc(100% - 10px) calc(50% - 0.5px);
  width: 1px;
  background: #d9cfbb55;
  pointer-events: none;
}

.baton.sharp::before { top: 0; }

/* The slot that the baton slides down. */
.baton::after {
  content: "";
  position: absolute;
  inset: 10px auto auto calc(50% - 7px);
  width: 14px;
  height: 40px;
  border-radius: 3px;
  background: #120904;
  box-shadow: 0 1px 0 #7b4e2b88;
}

.handle {
  position: absolute;
  z-index: 1;
  inset: 12px 0 auto;
  display: flex;
  flex-direction: column;
  align-items: center;
  justify-content: end;
  width: min(38px, 84%);
  height: 60px;
  margin-inline: auto;
  padding-bottom: 11px;
  border-radius: 34% 34% 50% 50% / 62% 62% 32% 32%;
  background:
    linear-gradient(90deg, #4a230b99, #ffffff40 34%, #0000 58%, #4a230baa),
    repeating-linear-gradient(91deg, #0000 0 4px, #5b2f1018 5px 6px),
    var(--wood);
  box-shadow: 0 7px 7px #0009, 0 0 16px 2px var(--glow, #0000);
  color: #26130a;
  line-height: 1;
  translate: 0 calc(var(--drop) * var(--travel));
  transition: background-color 0.15s, box-shadow 0.15s;
}

.baton:hover .handle { filter: brightness(1.1); }
.baton.returning .handle { filter: brightness(0.72); }

.mark { height: 18px; font-size: 1.05rem; font-weight: 700; }
.note { font-size: 0.72rem; font-weight: 700; letter-spacing: -0.03em; }

.key {
  position: absolute;
  inset: auto 0 2px;
  color: #d2b993;
  font-size: 0.7rem;
  text-align: center;
}

.legend {
  display: flex;
  flex-wrap: wrap;
  gap: 0.2rem 0.9rem;
  margin: 0;
  padding: 0;
  list-style: none;
}

.legend li { display: flex; gap: 0.35rem; align-items: center; margin: 0; }

.swatch {
  width: 16px;
  height: 16px;
  border-radius: 50%;
  background: var(--wood);
  color: #26130a;
  font-weight: 700;
  line-height: 16px;
  text-align: center;
}

@media (hover: none) {
  .key { display: none; }
}

/* On a phone, the upper octave goes above the lower one, so that a finger fits each baton. */
@media (max-width: 640px) {
  .keyboard { grid-template-columns: repeat(16, minmax(0, 1fr)); grid-auto-rows: 84px; }
  .baton { grid-column: calc(var(--column) + 1) / span 2; grid-row: 4; }
  .baton.sharp { grid-row: 3; }
  .baton.upper { grid-column: calc(var(--column) - 14) / span 2; grid-row: 2; }
  .baton.upper.sharp { grid-row: 1; }
  .baton::before, .key { display: none; }
}
