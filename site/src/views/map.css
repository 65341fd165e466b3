.stage { grid-area: stage; position: relative; min-height: 0; --map-top: 0rem }
.map { position: absolute; inset: var(--map-top) 0 0; outline: none }
.map:focus-visible::after { content: ""; position: absolute; inset: 2px; border: 2px solid var(--amber); pointer-events: none }
canvas { position: absolute; inset: 0; width: 100%; height: 100%; touch-action: manipulation }
.pointing { cursor: pointer }

.readout {
  position: absolute;
  top: calc(var(--map-top) + 0.6rem);
  left: 0.6rem;
  margin: 0;
  padding: 0.2rem 0.7rem;
  border-radius: 1rem;
  background: rgb(23 13 11 / 0.8);
  font-size: 0.85rem;
  pointer-events: none;
}

/* The map makes room for this, so that it covers no patch and moves nothing else. */
.stage:has(.damage) { --map-top: 1.5rem }
.damage { margin: 0; background: var(--amber); color: var(--ink); font-size: 0.875rem; line-height: var(--map-top); text-align: center }
