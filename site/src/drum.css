.tunes { display: grid; grid-template-columns: repeat(auto-fit, minmax(180px, 1fr)); gap: 0.3rem; }
.tunes button { justify-content: start; }
button[aria-pressed="true"] { background: var(--bronze); color: #26130a; }
.sent { display: grid; border-radius: var(--radius); outline: 1px solid var(--bronze); }
