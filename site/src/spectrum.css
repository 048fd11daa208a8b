.key { display: flex; flex-wrap: wrap; gap: 0 0.9rem; margin-inline-end: auto; }

.key span::before {
  content: "";
  display: inline-block;
  width: 5px;
  height: 10px;
  margin-inline-end: 0.4rem;
  background: var(--bronze);
}

.key .tierce::before, .bar.tierce { background: var(--tierce); }
.key .clash::before { background: var(--harsh); }

.chart {
  display: flex;
  height: 104px;
  margin: 0.3rem 0.4rem 1.1rem;
  border-bottom: 1px solid var(--dim-ink);
  background: repeating-linear-gradient(#31385980 0 1px, #0000 1px 20%);
}

.slot { position: relative; flex: 1; }
.slot > div { position: absolute; bottom: 0; }

.bar { inset-inline: 30%; border-radius: 3px 3px 0 0; background: var(--bronze); }

/* This fills the gap between two bars that are a semitone apart. */
.beating {
  left: 70%;
  width: 60%;
  background: repeating-linear-gradient(0deg, var(--harsh) 0 4px, #f0384f55 4px 6px);
  box-shadow: 0 0 10px #f0384f88;
}

.ghost-bar { z-index: 1; inset-inline: 12%; border: 1px dashed var(--ink); border-bottom: 0; }

.tick, .ghost-bar span {
  position: absolute;
  left: 50%;
  translate: -50%;
  font-size: 0.7rem;
  white-space: nowrap;
}

.tick { top: calc(100% + 3px); color: var(--dim-ink); }
.ghost-bar span { bottom: 100%; text-shadow: 0 0 4px var(--panel); }

.caption { font-size: 0.92rem; }
.counts { flex-grow: 1; text-align: end; }

/* Each of these lies over an unseen copy of the most that it can say, so the page never jumps. */
.caption, .counts { display: grid; font-variant-numeric: tabular-nums; }
.caption > span, .counts > span { grid-area: 1 / 1; }
.caption::before, .counts::before { grid-area: 1 / 1; visibility: hidden; }
.counts::before { content: "000 overtones · 000 clashes · mud 0000"; }

.caption::before {
  content: "The worst clash: the top\a0 octave of G♯4, struck 00.0 s ago, beats against the top\a0 octave of G♯4, struck 00.0 s ago, 000 times a second.";
}

@media (max-width: 640px) {
  .ghost-bar span { display: none; }
  .key, .counts { width: 100%; text-align: start; }
}

.key .preview { display: none; }

/* Forced colors would erase these backgrounds. The key then has the stripes and the dashes too. */
@media (forced-colors: active) {
  .bar, .beating, .key span::before { --bronze: CanvasText; forced-color-adjust: none; }
  .key span::before { width: 8px; }
  .key .preview { display: inline; }
  .key .preview::before { border: 1px dashed CanvasText; border-bottom: 0; background: none; }

  .beating, .key .clash::before {
    background: repeating-linear-gradient(0deg, var(--harsh) 0 4px, #0000 4px 6px);
    box-shadow: none;
  }
}
