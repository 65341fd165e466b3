.stage { grid-area: stage; position: relative; min-height: 0 }
.map { position: absolute; inset: 0; outline: none }
.map:focus-visible::after { content: ""; position: absolute; inset: 2px; border: 2px solid var(--amber); pointer-events: none }
canvas { position: absolute; inset: 0; width: 100%; height: 100%; touch-action: manipulation }
.pointing { cursor: pointer }

.readout {
  position: absolute;
  top: 0.6rem;
  left: 0.6rem;
  margin: 0;
  padding: 0.2rem 0.7rem;
  border-radius: 1rem;
  background: rgb(23 13 11 / 0.8);
  font-size: 0.85rem;
  pointer-events: none;
}
