@import "stet/look";

@palette { color: #f2c14e; gray: warm }

:root {
  --font-heading: "Iowan Old Style", "Palatino Linotype", Palatino, Georgia, serif;
  --radius: 10px;
  --hedge: #16241e;
  --cream: #f7efdc;
  --sage: #b2c2ad;
  --sun: #ffd76a;
}

body { margin: 0; background: var(--hedge) }

.game {
  display: grid;
  grid-template: minmax(0, 1fr) / minmax(0, 1fr) 380px;
  height: 100dvh;
  color: var(--cream);
  background: var(--hedge);
}

.stage { position: relative }
.stage canvas { position: absolute; inset: 0; width: 100%; height: 100% }
.stage canvas.steering { cursor: crosshair; touch-action: none }

.panel { display: flex; flex-direction: column; gap: 18px; padding: 24px; overflow-y: auto }
.panel h1 { font-size: 2.3rem; line-height: 1.05; color: var(--sun) }
.panel > * { flex-shrink: 0; margin: 0 }

/* Each species has the color of its flower. */
.glory { --flower: #8fb0ff }
.bean { --flower: #ff7059 }
.bindweed { --flower: #f9b5d6 }
.susan { --flower: #ffb81f }

.lead { font-size: 1.08rem }
.lead b { color: var(--flower) }

.setting { display: flex; align-items: center; justify-content: space-between; gap: 12px }
.actions { display: flex; flex-wrap: wrap; gap: 8px }
.actions button { flex: 1 1 auto }
button.large { min-height: 48px; font-size: 1.1rem }

.how { display: block; margin: 0 }
.how dt { font: 600 1.1rem var(--font-heading); color: var(--sun) }
.how dd { margin: 2px 0 14px; color: var(--sage) }

dialog.paused { color: var(--cream); background: var(--hedge) }
