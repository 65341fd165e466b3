.outcome {
  grid-area: speller;
  display: flex;
  flex-wrap: wrap;
  align-content: center;
  align-items: center;
  justify-content: center;
  gap: 0.5rem 2rem;
  min-height: var(--speller-height);
  padding: 1rem;
  border-top: 1px solid var(--line);
  outline: none;
  animation: appear 0.5s ease-out;
}

h2 { margin: 0 0 0.2rem; color: var(--mint); font-size: 1.6rem }
h2.lost { color: var(--pink) }
p { color: var(--dim) }

.choices { display: flex; gap: 0.5rem }
.choices button { min-height: 2.8rem; font-size: 1rem }

.stars { color: #5a3a28; line-height: 1; white-space: nowrap }
.earned { color: #ffc94d }
.outcome .stars { font-size: 3rem }
.outcome .earned { display: inline-block; text-shadow: 0 0 1rem #f5a63c88; animation: earn 0.5s 0.3s backwards }
.outcome .earned:nth-child(2) { animation-delay: 0.55s }
.outcome .earned:nth-child(3) { animation-delay: 0.8s }

@keyframes appear { from { opacity: 0 } }
@keyframes earn { from { scale: 0; rotate: -90deg } 70% { scale: 1.3 } }
