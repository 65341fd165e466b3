@import "stet/look";

@palette { color: #f5a63c; gray: warm }

/* The canvas uses the same colors for the same things, in src/draw. */
:root {
  --night: #170d0b;
  --panel: #21140f;
  --line: #43291c;
  --ink: #2b160c;
  --cream: #fff0d0;
  --dim: #c9a98a;
  --amber: #f5a63c;
  --foam: #96ece8;
  --pink: #ff5c96;
  --mint: #84e296;
  --concrete: #b4bec8;
  --radius: 10px;
  --speller-height: 10rem;
  background: var(--night);

  /* The colors carry meaning, and have to match the canvas, which a contrast theme can't change. */
  forced-color-adjust: none;
}

/* These are the look's own colors, for its buttons and dialogs. */
.game {
  --background: var(--night);
  --foreground: var(--cream);
  --popover: var(--panel);
  --secondary: #3a2317;
  --accent: #3a2317;
  --border: var(--line);
}

dialog { border: 1px solid var(--line); background: var(--panel); color: var(--cream) }
dialog > header { display: flex; align-items: center; justify-content: space-between; margin-bottom: 0.75rem }
dialog h2 { font-size: 1.4rem }
dialog > header h2 { margin: 0 }

body { background: var(--night); color: var(--cream) }

.game {
  display: grid;
  grid-template:
    "header header" auto
    "stage panel" minmax(0, 1fr)
    "speller panel" auto / minmax(0, 1fr) 21rem;
  height: 100dvh;
  min-height: 34rem;
  background: var(--night);
  color: var(--cream);
  outline: none;
}

.game > header {
  grid-area: header;
  display: flex;
  align-items: center;
  gap: 0.25rem;
  padding: 0.5rem 1rem;
  border-bottom: 1px solid var(--line);
}

h1 {
  margin-block: 0;
  margin-inline-end: auto;
  color: var(--amber);
  font-size: 1rem;
  font-weight: 600;
  letter-spacing: 0.22em;
  text-transform: uppercase;
}

.tile {
  display: grid;
  place-items: center;
  border-radius: 7px;
  background: var(--cream);
  box-shadow: 0 3px 0 #a9865c;
  color: var(--ink);
  font-weight: 700;
}

.tile.marked { background: #ff7aa2; box-shadow: 0 3px 0 #a82c5c }

/* On a narrow or short screen the page scrolls, with the panel below the map and the speller. */
@media (max-width: 52rem), (max-height: 34rem) {
  :root { --speller-height: 14rem; --map-height: min(84vw, 56dvh) }

  .game {
    grid-template: "header" auto "stage" var(--map-height) "speller" auto "panel" 1fr / minmax(0, 1fr);
    height: auto;
    min-height: 100dvh;
  }

  .game > header { gap: 0; padding: 0.3rem 0.4rem 0.3rem 0.8rem }
  .game > header button { padding-inline: 0.55rem }
  h1 { font-size: 0.8rem; letter-spacing: 0.1em }
}

/* In a small window that's wider than a phone, the map leaves room for three rows of the rack. */
@media (min-width: 35rem) {
  :root { --map-height: min(56dvh, 84vw, 100dvh - 18.75rem) }
}

/* While a dam is chosen, the map gives way to a long rack, so that both are in view. The panel hangs
   below the screen. */
@media (width < 35rem), (max-width: 52rem) and (height > 34rem) {
  .game.choosing {
    grid-template-rows: auto minmax(0, var(--map-height)) max-content minmax(0, 1fr);
    height: 100dvh;
  }

  .game.choosing > .panel { align-self: start; min-height: 100% }
}

/* On a phone that's held sideways the speller has a column of its own, which stays put while the rest
   scrolls. The map leaves room for the header, and for the panel's buttons. */
@media (min-width: 35rem) and (max-height: 34rem) {
  .game {
    grid-template:
      "header speller" auto
      "stage speller" max(100dvh - 7.25rem, 12rem)
      "panel speller" 1fr / minmax(0, 1fr) clamp(20rem, 44vw, 30rem);
  }

  .game > header .wide-only { display: none }

  .game > .speller, .game > .outcome {
    position: sticky;
    top: 0;
    height: 100dvh;
    overflow-y: auto;
    border-top: 0;
    border-left: 1px solid var(--line);
  }
}

@media (prefers-reduced-motion: reduce) {
  * { animation: none !important; transition: none !important }
}
