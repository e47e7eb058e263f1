.planner { display: grid; gap: 0.6rem }
header { display: flex; align-items: center }
p { margin: 0 }
h2 { margin: 0 auto 0 0 }

.march-buttons { display: grid; grid-template-columns: repeat(4, 1fr); gap: 0.5rem }

.march-buttons button {
  height: 2.75rem;
  border: 1.5px solid #b9c4e4;
  background: var(--paper);
  color: var(--route);
  font-size: 1.2rem;
  font-weight: 700;
}

.march-buttons button:hover:enabled { background: #e3e9f9 }

.itinerary {
  display: grid;
  align-items: center;
  min-height: 3.6rem;
  padding: 0.4rem 0.5rem;
  border: 1.5px dashed #b9ad92;
  border-radius: var(--radius);
}

.itinerary p { color: var(--muted-foreground); font-size: 0.875rem; text-align: center }
.forecast { min-height: 2lh; font-size: 0.875rem; line-height: 1.3; align-content: center }
.march { display: block; color: #fff; font-size: 1.1rem; text-align: center }

/* Twelve marches fit on one line, since each chip is its own handle. */
.itinerary :global(.sortable) { gap: 3px; flex-wrap: nowrap; min-height: 0; margin: 0 }

.itinerary :global(.sortable-row) {
  position: relative;
  flex: 0 1 2.2rem;
  justify-content: center;
  gap: 0;
  min-width: 0;
  height: 2.4rem;
  padding: 0;
  border: 0;
  background: var(--route);
}

.itinerary :global(.sortable-handle) { position: absolute; inset: 0; width: auto; min-width: 0; height: auto; margin: 0; background: none }
.itinerary :global(.sortable-handle svg) { display: none }

.send { display: flex; flex-wrap: wrap; gap: 0.5rem }
.send button { flex: 1 1 auto; height: 2.75rem; padding-inline: 0.5rem }
.last-climber { border: 1.5px solid var(--slide); background: var(--paper); color: var(--slide) }
