.pile { display: grid; gap: 0.6rem }
header { display: flex; align-items: baseline; justify-content: space-between }
.par { margin: 0; color: var(--muted-foreground); font-size: 0.875rem }
ol { display: grid; gap: 0.7rem; margin: 0; padding: 0; list-style: none }

.postcard {
  position: relative;
  display: grid;
  grid-template-columns: 4.5rem 1fr auto;
  gap: 0.7rem;
  margin: 0;
  padding: 0.4rem;
  border-radius: 3px;
  background: var(--paper);
  box-shadow: 0 1px 4px #4a3a1640;
  rotate: -0.4deg;
}

.postcard:nth-last-child(even) { rotate: 0.5deg }
.postcard.selected { outline: 2.5px solid var(--route) }

.vignette { width: 100%; height: 100%; background: linear-gradient(var(--sky-top), var(--sky-low)) }
.vignette text { fill: #fff; font: 700 21px var(--font-heading); text-anchor: middle }

.writing { display: grid; gap: 0.15rem; justify-items: start; align-content: center }
.greeting { font: 700 1.05rem var(--font-heading) }
q { color: var(--muted-foreground); font: italic 0.9rem var(--font-heading) }

/* The greeting's button covers the whole card. */
.greeting::after { content: ""; position: absolute; inset: 0 }
.reuse { position: relative }

.marches { display: flex; flex-wrap: wrap; gap: 2px; margin: 0 }

.marches b {
  width: 1.15rem;
  border-radius: 3px;
  background: #e3e9f9;
  color: var(--route);
  font-size: 0.85rem;
  text-align: center;
}

.comparison { margin: 0; padding: 0 0.4rem; border-radius: 3px; background: #ffe9a3; font-size: 0.8rem; font-weight: 600 }
.comparison.fits { background: #d9f2dc; color: var(--fits) }

@media (prefers-reduced-motion: no-preference) {
  .postcard:first-child { animation: arrive 0.6s cubic-bezier(0.2, 0.9, 0.3, 1) }
}

@keyframes arrive {
  from { translate: -3rem -4rem; rotate: -9deg; scale: 0.7; opacity: 0 }
}
