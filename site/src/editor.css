.editor { display: flex; flex-direction: column; gap: 0.5rem; outline: none; }

.picker { display: grid; grid-template-columns: auto minmax(0, 18rem) auto; gap: 0.4rem; justify-content: start; }

.bells { display: grid; grid-template-columns: repeat(auto-fill, minmax(2.5rem, 1fr)); gap: 2px; }
.bells button { min-width: 0; padding-inline: 0; border-radius: 6px; font-size: 0.8rem; }
.bells .sharp { background: var(--night); }
.bells button[aria-pressed="true"] { background: var(--bronze); color: #26130a; }

/* A wide panel has an octave in each row. */
@media (min-width: 700px) {
  .bells { grid-template-columns: repeat(13, 1fr); }
  .bells :nth-child(13) { grid-column: 1; }
}

.controls { display: flex; flex-wrap: wrap; gap: 0.5rem 1rem; align-items: center; justify-content: space-between; }

/* These keep their sizes, so that nothing moves from under a finger that's pressing again. */
.gap, .tempo { display: grid; grid-template-columns: auto minmax(0, 8.2rem) auto; gap: 0.4rem; align-items: center; text-align: center; }
.refusal { min-height: 1lh; color: var(--faint); font-size: 0.92rem; }

/* At the foot of the screen, a refused tempo's reason needs room, or it would cover the buttons. */
.tempo { justify-content: start; scroll-margin-bottom: 6.5rem; }

/* On a phone, the reason would otherwise be below the screen when a bell is refused. */
.refusal.given { position: sticky; bottom: 0; background: var(--panel); box-shadow: 0 0 0 0.25rem var(--panel); }
