@import "stet/look";

@palette { color: #f2c14e; gray: warm }

:root {
  --font-heading: "Iowan Old Style", "Palatino Linotype", Palatino, Georgia, serif;
  --radius: 10px;
  --hedge: #16241e;
  --cream: #f7efdc;
  --sage: #b2c2ad;
  --sun: #ffd76a;
}

body { margin: 0; background: var(--hedge) }

/* .game also has a class for the panel that it shows, such as .welcome (Screen.panel). */
.game {
  display: grid;
  grid-template: minmax(0, 1fr) / minmax(0, 1fr) 380px;
  height: 100dvh;
  color: var(--cream);
  background: var(--hedge);
}

.stage { position: relative }
.stage canvas { position: absolute; inset: 0; width: 100%; height: 100% }
.stage canvas.steering { cursor: crosshair; touch-action: none }

.panel { display: flex; flex-direction: column; gap: 18px; padding: 24px; overflow-y: auto }
.panel h1 { font-size: 2.3rem; line-height: 1.05; color: var(--sun) }
.panel > :not(dialog) { flex-shrink: 0; margin: 0 }

/* Each species has the color of its flower. */
.glory { --flower: #8fb0ff }
.bean { --flower: #ff7059 }
.bindweed { --flower: #f9b5d6 }
.susan { --flower: #ffb81f }

.lead { font-size: 1.08rem }
.lead b { color: var(--flower) }

/* The small print is a best time or season, a hint on how to choose, or a note on the scoring. */
.record, .hint, .footnote { font-size: 0.85rem; color: var(--sage); text-align: center }

/* This says that another tab got in first. */
.notice { padding: 8px 12px; border-radius: 10px; background: #57479c }

.setting { display: flex; align-items: center; justify-content: space-between; gap: 12px }
.actions { display: flex; flex-wrap: wrap; gap: 8px }
.actions button { flex: 1 1 auto }
.actions button:not(.primary, :hover) { background: #ffffff18 }
.actions button[aria-pressed="true"] { color: var(--sun); box-shadow: inset 0 0 0 1px }
button.large { min-height: 48px; font-size: 1.1rem }

.how { display: block; margin: 0 }
.how dt { font: 600 1.1rem var(--font-heading); color: var(--sun) }
.how dd { margin: 2px 0 14px; color: var(--sage) }

.how kbd { color: var(--cream); background: #ffffff20 }

dialog.paused, dialog.confirm { color: var(--cream); background: var(--hedge) }

.advice {
  position: absolute;
  inset: auto 10px 10px;
  width: fit-content;
  margin: 0 auto;
  padding: 7px 18px;
  border-radius: 20px;
  text-align: center;
  background: rgb(22 36 30 / 0.85);
  pointer-events: none;
}

.panel header h1 { flex: 1; margin: 0; font-size: 1.6rem }
.panel p { margin: 0; font-variant-numeric: tabular-nums }

progress { appearance: none; display: block; width: 100%; height: 7px; background: #ffffff1c }
progress::-webkit-progress-bar { background: none }
progress::-webkit-progress-value { background: var(--flower, var(--sun)) }
progress::-moz-progress-bar { background: var(--flower, var(--sun)) }

.standings { display: grid; gap: 10px; padding: 0; list-style: none }
.standings li { display: grid; grid-template-columns: 1fr auto; gap: 3px; margin: 0 }
.standings b { color: var(--flower) }
.standings span { color: var(--sage); white-space: nowrap }
.standings .shaded span { padding: 0 8px; border-radius: 10px; color: #fff; background: #57479c }
.standings progress { grid-column: 1 / -1 }
.standings small { grid-column: 1 / -1; font-size: 0.95em; color: var(--cream); font-variant-numeric: tabular-nums }

.growth, .time-lapse, .season-offer { display: grid; gap: 8px; padding: 12px 14px; border-radius: 12px; background: #ffffff0e }
.growth dl { display: grid; grid-template-columns: repeat(3, 1fr); margin: 0 }
.growth dt { font-size: 0.85rem; color: var(--sage) }
.growth dd { margin: 0; font-size: 1.15rem; font-variant-numeric: tabular-nums }

.panel h1:focus, .season-offer:focus { outline: none }
:is(.single-results, .season-results) h1 { font-size: 2rem }

.placings { --border: #ffffff1c; margin: 0; padding: 0 }
.placings :is(table, thead, tr, th, td) { background: none }

/* All that sets a cell's size is here. A season's rows are always tight, since it has two tables to
   show, and a single race's are tight where the wall is above the panel. The narrowest phones need
   smaller cells to keep every column in view. */
.placings :is(th, td) { padding-inline: 5px; font-size: 0.875rem; white-space: nowrap }
.season-results .placings :is(th, td) { height: auto; padding-block: 4px }
@media (width < 820px) and (orientation: portrait), (width < 560px) {
  .single-results .placings :is(th, td) { height: auto; padding-block: 3px }
}
@media (width < 360px) { .placings :is(th, td) { padding-inline: 3px; font-size: 0.8rem } }

/* Where room is short a name takes two lines, so that no figure is pushed out of view. */
.placings b { color: var(--flower); white-space: normal }

.season-table { display: grid; gap: 4px }
.season-table .footnote { text-align: end }
.bonus { font-weight: 700; color: var(--sun) }

.time-lapse h2 { margin: 0; font-size: 1.15rem; color: var(--sun) }
.time-lapse input { flex: 1; min-width: 0 }
.time-lapse p { width: 3.2em; text-align: end }

.pot-choice { display: grid; gap: 6px; text-wrap: balance }
.line-up { display: grid; grid-template-columns: repeat(4, minmax(0, 1fr)); gap: 6px }
.line-up button {
  display: grid;
  place-content: start center;
  justify-items: center;
  gap: 2px;
  padding: 8px 2px;
  border-radius: 10px;
  font-size: 0.8rem;
  line-height: 1.2;
  text-align: center;
  white-space: normal;
  color: var(--flower);
  background: #ffffff18;
  touch-action: manipulation;
}
.line-up button:hover { background: #ffffff30 }
.line-up svg { width: 24px; height: 24px }
.line-up small { display: flex; align-items: center; gap: 3px; height: 24px; font-size: 1em; color: var(--sage) }
.line-up small svg { width: 14px; height: 14px }
.line-up button.glory { color: #fff; background: #2563ff }

/* A pot that the player has had still has to show which rival is in it. */
.line-up button:disabled { opacity: 1; background: none; outline: 1px dashed #ffffff38; outline-offset: -1px }

/* The pots keep their names on the narrowest phones. */
@media (width < 360px) {
  .line-up { gap: 4px }
  .line-up button { font-size: 0.72rem }
}

.ceremony {
  padding: 12px;
  border: 1px solid var(--sun);
  border-radius: 12px;
  text-align: center;
  background: radial-gradient(at top, #ffd76a40, #ffd76a0a);
}
.panel .ceremony h1 { margin: 4px 0; font-size: 1.5rem; text-wrap: balance }
.ceremony svg { display: inline; width: 36px; height: 36px; margin: 0 3px; color: var(--flower) }

.petals { position: absolute; inset: 0; overflow: hidden; pointer-events: none }
.petals i {
  position: absolute;
  top: -24px;
  width: 13px;
  height: 18px;
  border: 1px solid #fff9;
  border-radius: 90% 10%;
  background: var(--flower);
}

@media (prefers-reduced-motion: no-preference) { .petals i { animation: fall 3.2s linear 2 } }
@keyframes fall { to { transform: translate(40px, 110dvh) rotate(540deg) } }

/* On a narrow screen, the wall goes above the panel. */
@media (width < 820px) and (orientation: portrait), (width < 560px) {
  .game { grid-template: minmax(0, 1fr) auto / minmax(0, 1fr) }
  .panel { gap: 10px; padding: 12px 14px }
  .panel h1 { font-size: 1.7rem }
  .summary { order: 1 }

  /* The wall keeps over half of the window while it's raced on, or has a time-lapse to show. */
  :is(.racing, .single-results) .panel { max-height: 48dvh }

  /* These have more to read before their last buttons: a season's offer, or a second table. */
  :is(.welcome, .season-results) .panel { max-height: 64dvh }

  /* It takes 340px to show everything down to "Start the race". A tall window can spare as much as
     it does in a race, and a short one still leaves 30% for the pots on the wall. */
  .before-race .panel { max-height: clamp(48dvh, 340px, 70dvh) }
}

/* Where room is short, a race keeps just what's needed at a glance. */
@media (width < 820px), (height < 520px) {
  .panel header h1 { font-size: 1.15rem }
  .standings { grid-template-columns: 1fr 1fr; gap: 6px 14px; font-size: 0.72rem }
  .standings b { overflow: hidden; text-overflow: ellipsis; white-space: nowrap }
  .growth { gap: 3px; padding: 0; background: none }
  .growth dl, .growth ~ .how { display: none }
  .actions button { padding-inline: 8px }

  /* The heading, the pots and the button that starts the race are in view together. */
  .before-race .panel { gap: 8px; padding-block: 10px }
  .before-race .panel h1 { font-size: 1.4rem }
  .before-race .lead { font-size: 0.95rem; line-height: 1.3 }
  .hint { font-size: 0.78rem }
  :is(.welcome, .before-race) .notice { padding: 4px 8px; font-size: 0.85rem; line-height: 1.3 }

  /* At the bottom it would hide the seedling. This is just below the sun patch's signpost. */
  .advice { inset: 6% 6px auto; padding: 3px 10px; font-size: 0.75rem; line-height: 1.2 }
}
