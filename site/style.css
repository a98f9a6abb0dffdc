@import "stet/look";

@palette { color: #f2b632; gray: cool }

:root {
  --font-heading: "Iowan Old Style", "Palatino Linotype", Palatino, Georgia, serif;
  --radius: 12px;
  --night: #14172b;
  --panel: #1f2342;
  --edge: #383e6b;
  --caption: #dfe2ff;
  --soft-text: #b9bff2;
  --gold: #ffcf5a;
  --good: #86e3b0;
  --bad: #ff8f8f;
}

html, body, .game { background: var(--night) }

/* The page is always at dusk, so the look's grays are replaced with its blues. */
.dark {
  --background: #14172b;
  --popover: #1f2342;
  --secondary: #2d325c;
  --muted: #262b50;
  --accent: #383e6b;
  --border: #383e6b;
  --muted-foreground: #b0b6e6;
}

/* The columns are as wide as they can be while the whole game still fits the window's height. The
   scenes are the same size at every level. */
.game {
  --widest: max(62rem, 166dvh);
  display: grid;
  grid-template-columns: calc((min(100%, var(--widest) - 40px) - 20px) * 0.587) minmax(0, 1fr);
  gap: 12px 20px;
  max-width: var(--widest);
  margin: 0 auto;
  padding: clamp(12px, 10dvh - 56px, 64px) 20px 12px;
}

h2 { font: 600 1.4rem/1.2 var(--font-heading); letter-spacing: 0 }
.game :is(p, h1, h2, h3) { margin: 0 }
h3 { font: 600 1rem var(--font-sans); letter-spacing: 0 }

.panel {
  display: flex;
  flex: 1;
  flex-direction: column;
  justify-content: center;
  gap: 8px;
  padding: 12px 16px;
  border-radius: 16px;
  background: var(--panel);
}

.scenes, .bench { display: flex; flex-direction: column; gap: 12px }
canvas { display: block; width: 100%; height: auto }

/* Six horns take more room than four, if the window has any to spare. */
.game.ancient { max-width: calc(var(--widest) * 1.16) }

@media (max-width: 52rem) {
  .game, .game.ancient { grid-template-columns: minmax(0, 1fr); gap: 8px; max-width: 36rem; padding: 8px 10px }
  .scenes, .bench { gap: 8px }
  h2 { font-size: 1.1rem }
  h3 { font-size: 0.9rem }
  .panel { padding: 10px 12px }
}

/* An upright tablet has room for everything at once if the meadow or the elm sits beside the turns.
   It goes back to the top for Humphrey's escape, and for a practice's summary. */
@media (44rem <= width <= 52rem) and (orientation: portrait) {
  .game, .game.ancient { max-width: none }

  .game:not(.ending) {
    grid-template-columns: repeat(2, minmax(0, 1fr));
    .scenes, .bench { display: contents }
    .scenes > *, .bench > * { grid-column: 1 / -1 }
    .scenes > .scene { grid-area: 5 / 1; align-self: start }
    .bench > .panel { grid-area: 5 / 2 }
  }
}
