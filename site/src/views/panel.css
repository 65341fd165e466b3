.panel {
  grid-area: panel;
  display: flex;
  flex-direction: column;
  gap: 1.25rem;
  padding: 1.1rem 1.1rem 0;
  overflow-y: auto;
  border-left: 1px solid var(--line);
  background: var(--panel);
}

h2 { margin: 0; font-size: 1.45rem }
hgroup p { margin-top: 0.25rem; color: var(--dim) }

h3 {
  display: flex;
  justify-content: space-between;
  margin: 0 0 0.7rem;
  color: var(--amber);
  font-size: 0.78rem;
  letter-spacing: 0.12em;
  text-transform: uppercase;
}

h3 span { color: var(--cream) }
.legend { color: var(--dim); font-size: 0.8rem }

.tides { display: grid; gap: 0.65rem; margin: 0 0 0.7rem; padding: 0 }
.tides li { display: grid; grid-template-columns: 2rem 1fr; align-items: center; gap: 0 0.7rem; margin: 0 }
.tides .tile { grid-row: span 2; height: 2rem; font-size: 1.1rem }
.sampled .tile { background: var(--mint); box-shadow: 0 3px 0 #3a8a50 }
.sampled .outlook { color: var(--mint) }

.track { position: relative; height: 0.8rem; overflow: hidden; border-radius: 3px; background: #0f0807 }
.track span { position: absolute; inset-block: 0 }
.track .bar { inset-block: 0.18rem; border-radius: 2px; background: var(--pink) }
.sampled .bar { background: #4f9a63 }
.past { border-right: 2px solid var(--cream); background: rgb(18 84 104 / 0.7); transition: width 0.8s }
.coming { border-right: 2px solid var(--foam); background: rgb(150 236 232 / 0.3) }

.log { display: flex; flex-wrap: wrap; gap: 0.35rem; margin: 0; padding: 0; list-style: none }
.log li { margin: 0; padding: 0.15rem 0.6rem; border-radius: 1rem; background: #3a2317; font-weight: 600 }
.log .dam { border-radius: 4px; background: var(--concrete); color: var(--ink) }
.log small { color: var(--foam); font-weight: 400 }

footer {
  position: sticky;
  bottom: 0;
  display: flex;
  flex-wrap: wrap;
  gap: 0.4rem;
  margin-top: auto;
  padding-block: 0.6rem 1.1rem;
  background: var(--panel);
}

footer button { flex: 1; min-height: 2.5rem }
footer .dam { flex-basis: 100% }
footer small { color: var(--dim) }

@media (max-width: 52rem), (max-height: 34rem) {
  .panel { gap: 1rem; padding: 0 0.8rem 1.5rem; border-top: 1px solid var(--line); border-left: 0 }
  h2 { font-size: 1.15rem }
  footer { position: static; order: -1; margin: 0; padding-block: 0.7rem 0 }
  footer button, footer .dam { flex: auto; padding-inline: 0 }
}

/* On a phone, the four buttons fit in a row only without their icons. */
@media (max-width: 26rem), (max-width: 48rem) and (max-height: 34rem) {
  footer :global(svg) { display: none }
}
