.help { width: 34rem; max-width: calc(100vw - 1.5rem); font-size: 0.95rem }
p { margin: 0; color: var(--dim) }
strong { color: var(--cream) }

ul { display: grid; gap: 1rem; margin: 1.1rem 0; padding: 0 }
li { display: grid; grid-template-columns: 2.6rem 1fr; gap: 1rem; margin: 0 }

.tile { height: 2.6rem; margin-top: 0.2rem; font-size: 1.4rem }
.lapped { background: linear-gradient(var(--cream) 58%, #4a9fa8 0); box-shadow: 0 3px 0 #1a5f6c }
.dammed { border: 4px dashed #4a5058; background: linear-gradient(var(--cream) 0 0) padding-box, var(--concrete); box-shadow: 0 3px 0 #6c7580 }
.star { color: #ffc94d; font-size: 2.5rem; line-height: 1; text-align: center }

@media (hover: none) { .keys { display: none } }
