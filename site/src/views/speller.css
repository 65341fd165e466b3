.speller {
  grid-area: speller;
  display: grid;
  align-content: center;
  gap: 0.65rem;
  min-height: var(--speller-height);
  padding: 0.65rem 1rem 1.1rem;
  border-top: 1px solid var(--line);
}

.message { display: grid; align-content: center; font-size: 0.95rem; min-height: 1.5em; color: var(--dim); text-align: center }
.message p { margin: 0 }

/* Two messages take only the height of one, and spread into the space around it, so that nothing moves. */
.pair { height: 0 }
.pair p { line-height: 1.15 }
.pair span { display: block }

.good-news { color: var(--mint) }
.bad-news { color: #ff8fb4 }

.tray { display: flex; justify-content: center; gap: 0.5rem }
.tray button { flex: none; height: auto; min-width: 3rem; font-size: 1rem }

.slots {
  display: grid;
  flex: 0 1 27rem;
  grid-template-columns: repeat(8, minmax(0, 1fr));
  gap: 0.3rem;
  height: 3.1rem;
  outline: none;
  font-size: 1.65rem;
}

.slots .tile { animation: land 0.12s ease-out }
.slots .tile:not(.marked, .missing) { background: var(--foam); box-shadow: 0 3px 0 #2f8f96 }

/* A missing letter is hollow, dashed and struck through, so that it's told apart without its color. */
.slots .missing {
  border: 2px dashed var(--pink);
  background: linear-gradient(to top left, transparent calc(50% - 1px), var(--pink) 0 calc(50% + 1px), transparent 0);
  box-shadow: none;
  color: var(--cream);
}

.gap { border: 1px solid var(--line); border-radius: 7px; background: var(--panel) }

/* This is as high as the slots, so that nothing moves when it takes their place. */
.dam-choice {
  display: grid;
  flex: 0 1 25rem;
  place-content: center;
  height: 3.1rem;
  border: 2px dashed var(--line);
  border-radius: 7px;
  outline: none;
  color: var(--dim);
  line-height: 1.25;
  text-align: center;
}

.dam-choice strong { color: var(--cream) }

/* A phone has neither the keys nor the room. */
@media (hover: none), (max-width: 26rem), (max-width: 52rem) and (max-height: 34rem) {
  .dam-choice small { display: none }
}

@keyframes land { from { scale: 0.8 } }

/* On a wide screen the tiles shrink rather than wrap, so that the map keeps its size as the shore grows. */
.rack { display: flex; justify-content: center; gap: 0.25rem; height: 2.3rem }
.rack .tile { flex: 0 1 2.2rem; min-width: 0; padding: 0; font-size: 1.1rem; touch-action: manipulation }
.rack .tile:hover:enabled { translate: 0 -2px }
.rack .tile[aria-pressed="true"] { opacity: 0.28 }
.choosing .tile[aria-pressed="true"] { background: var(--amber); opacity: 1; outline: 2px dashed var(--cream) }
.rack .barred { opacity: 0.5 }

/* Someone who asks for contrast couldn't read a faded letter, so one that's in use is hollow. */
@media (forced-colors: active) {
  .rack:not(.choosing) .tile[aria-pressed="true"] { background: none; box-shadow: none; color: var(--cream); opacity: 1 }
  .rack:not(.choosing) .marked[aria-pressed="true"] { color: var(--pink) }
}

@media (max-width: 72rem) {
  .rack { flex-wrap: wrap; align-content: start; row-gap: 0.45rem; height: auto; min-height: 4.9rem }
  .rack .tile { flex: none; width: 2.1rem; height: 2.2rem }
}

/* In a low window, a third row of the rack would leave too little of the map. */
@media (max-width: 72rem) and (max-height: 36rem) {
  .speller { gap: 0.4rem; padding-block: 0.5rem }
}

@media (max-width: 52rem), (max-height: 34rem) {
  .speller { display: flex; flex-direction: column; gap: 0.5rem; padding: 0.4rem 0.6rem 0.9rem }

  /* It sticks to the top edge, so that a warning can't be scrolled away from Play or the rack. */
  .message {
    position: sticky;
    top: 0.4rem;
    z-index: 1;
    min-height: 2.6em;
    background: var(--night);
    box-shadow: 0 0 0 0.4rem var(--night);
    font-size: 0.875rem;
    line-height: 1.3;
  }

  .pair p { font-size: 0.8rem }
  .tray { gap: 0.3rem }
  .tray button { min-width: 2.5rem; padding-inline: 0.6rem }
  .tray .primary :global(svg) { display: none }
  .slots { gap: 0.15rem; height: 2.7rem; font-size: 1.25rem; scroll-margin-top: 3.5rem }
  .dam-choice { height: 2.7rem }
  .rack { margin-top: 0.3rem }
  .rack .tile { width: 2.3rem; height: 2.5rem; font-size: 1.25rem }
}

/* The rack has the rest of the column, and its rows get shorter if a long shore needs them to. */
@media (min-width: 35rem) and (max-height: 34rem) {
  .speller { display: grid; grid-template-rows: auto auto minmax(0, 1fr); padding-inline: 0.5rem }
  .message { position: static; min-height: 4em }

  .rack {
    display: grid;
    grid-auto-rows: minmax(1.5rem, 2.75rem);
    grid-template-columns: repeat(auto-fill, minmax(2.3rem, 1fr));
    align-content: start;
    row-gap: 0.45rem;
    height: auto;
  }

  .rack .tile { width: auto; height: auto; min-height: 0 }
}

/* On the smallest screens, a dam's rack has smaller tiles, to leave room for the map. */
@media (width < 35rem) and (max-height: 34rem) {
  .speller:has(.choosing) { min-height: 0; gap: 0.3rem; padding-bottom: 0.5rem }
  .choosing .tile { width: 1.7rem; height: 1.7rem; min-height: 0; font-size: 1rem }
}

@media (min-width: 35rem) and (max-height: 20rem) {
  .rack.choosing { grid-template-columns: repeat(auto-fill, minmax(1.5rem, 1fr)) }
}

/* Here each of the two could wrap, and there's room for only three lines. */
@media (max-width: 22rem) {
  .pair span { display: inline }
}
