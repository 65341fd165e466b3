.atlas { width: 46rem; max-width: calc(100vw - 1.5rem) }
.places { display: grid; grid-template-columns: repeat(auto-fill, minmax(9rem, 1fr)); gap: 0.6rem }
.wide { grid-template-columns: repeat(auto-fill, minmax(13rem, 1fr)) }
h3 { margin: 1.2rem 0 0.6rem; font-size: 1rem }

.place {
  display: grid;
  justify-items: center;
  gap: 0.2rem;
  padding: 0.6rem 0.4rem;
  border: 1px solid var(--line);
  border-radius: var(--radius);
  background: var(--night);
  color: var(--cream);
  font-size: 0.95rem;
}

.place:hover { border-color: var(--dim) }
.place[aria-current="true"] { border-color: var(--amber) }
.place small { color: var(--dim); line-height: 1.2 }
.place :global(svg) { width: 2.6rem; height: 5.2rem; color: var(--foam) }
.place svg.thumbnail { width: 100% }

.wet { fill: #1e8a98 }
.mark { fill: var(--pink) }
