@import "stet/look";

@palette { color: #e2b25a; gray: cool }

/* The page is a town at dusk, so it's dark whatever the device prefers. */
:root {
  --font-heading: "Iowan Old Style", "Palatino Linotype", Palatino, Georgia, "Liberation Serif", serif;
  --radius: 10px;
  --night: #10142a;
  --panel: #191e39;
  --rule: #313859;
  --ink: #f1ead9;
  --dim-ink: #a9aecb;
  --bronze: #e2b25a;
  --tierce: #6fd6cf;
  --faint: #f3cb5c;
  --rough: #f58a3b;
  --harsh: #f0384f;
}

/* With forced colors the page may be light or dark. This teal, like --harsh, stands out from both
   black and white. */
@media (forced-colors: active) {
  :root { --tierce: #008f86; }
}

:root, body { background: var(--night); color-scheme: dark; }

dialog { background: var(--panel); }

.panel tr { --row-background: var(--panel); }
.panel th { background: var(--panel); }

.dark {
  --background: var(--night);
  --foreground: var(--ink);
  --muted: #262c4e;
  --secondary: #262c4e;
  --accent: #343b66;
  --card: var(--panel);
  --border: var(--rule);
  --muted-foreground: var(--dim-ink);
}

h1, h2, h3 { font-weight: 600; letter-spacing: 0; }

.panel {
  display: grid;
  grid-template-columns: minmax(0, 1fr);
  gap: 0.6rem;
  align-content: start;
  min-width: 0;
  padding: 0.8rem 1rem 1rem;
  border-radius: 14px;
  background: var(--panel);
}

.panel > header {
  display: flex;
  flex-wrap: wrap;
  gap: 0.3rem 1rem;
  align-items: baseline;
  justify-content: space-between;
}

.panel h2 { font-size: 1.15rem; }
.panel h3 { font-size: 1rem; }
.panel .detail { margin-top: 0.5rem; }

.tools { display: flex; flex-wrap: wrap; gap: 0.4rem; align-items: center; min-width: 0; }
.tools select { width: auto; max-width: 100%; }

.hint { color: var(--dim-ink); font-size: 0.85rem; }

svg { display: block; }

svg text { fill: var(--dim-ink); user-select: none; }
