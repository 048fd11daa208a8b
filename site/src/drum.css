.tunes { display: grid; gap: 0.3rem; }
.tunes button { justify-content: start; }
button[aria-pressed="true"] { background: var(--bronze); color: #26130a; }
