.moments { display: grid; grid-template-columns: repeat(auto-fill, minmax(240px, 1fr)); gap: 0.6rem; }

.moment {
  display: grid;
  gap: 0.3rem;
  align-content: start;
  justify-content: stretch;
  padding: 0.7rem 0.8rem;
  border: 1px solid var(--rule);
  border-radius: 10px;
  background: none;
  text-align: start;
}

.moment:hover { background: var(--muted); }
.moment[aria-pressed="true"] { border-color: var(--harsh); background: #f0384f14; }

.heading { display: flex; gap: 0.5rem; align-items: center; margin-bottom: 0.2rem; }
.heading .hint { margin-inline-start: auto; }

.rank {
  width: 22px;
  border-radius: 50%;
  background: #454c7c;
  color: #fff;
  font-size: 0.75rem;
  font-weight: 700;
  line-height: 22px;
  text-align: center;
}

[aria-pressed="true"] .rank { background: #cf2139; }

.culprit { display: grid; grid-template-columns: 2.2rem 1fr 5.6rem; gap: 0.4rem; align-items: center; }
.culprit .hint { text-align: end; white-space: nowrap; }
.share { height: 6px; border-radius: 3px; background: var(--rule); }
.share span { display: block; height: 100%; border-radius: 3px; background: var(--rough); }

/* The look fills a pressed button with its own two colors, of which this card would keep only the
   text's. A thick edge marks the chosen one instead. */
@media (forced-colors: active) {
  .moment[aria-pressed="true"] {
    padding: calc(0.7rem - 3px) calc(0.8rem - 3px);
    border: 4px solid Highlight;
    background: Canvas;
    color: CanvasText;
    forced-color-adjust: auto;
  }

  .share { outline: 1px solid; }
  .share span { background: CanvasText; }
}
