@import "stet/look";

@palette { color: #f2c14e; gray: warm }

:root {
  --font-heading: "Iowan Old Style", "Palatino Linotype", Palatino, Georgia, serif;
  --radius: 10px;
  --hedge: #16241e;
  --cream: #f7efdc;
  --sage: #b2c2ad;
  --sun: #ffd76a;
}

body { margin: 0; background: var(--hedge) }

.game {
  display: grid;
  grid-template: minmax(0, 1fr) / minmax(0, 1fr) 380px;
  height: 100dvh;
  color: var(--cream);
  background: var(--hedge);
}

.stage { position: relative }
.stage canvas { position: absolute; inset: 0; width: 100%; height: 100% }

.panel { display: flex; flex-direction: column; gap: 18px; padding: 24px; overflow-y: auto }
.panel h1 { font-size: 2.3rem; line-height: 1.05; color: var(--sun) }
