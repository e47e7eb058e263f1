.guide, .pointer { --guide: #8a1c9c }

.guide { display: grid; gap: 0.35rem }
header { display: flex; flex-wrap: wrap; align-items: center; justify-content: space-between; gap: 0.25rem 0.5rem }
p { margin: 0 }
button { height: 2.5rem; border: 1.5px solid var(--guide); background: var(--paper); color: var(--guide) }
.taken, .price, .thinking { color: var(--muted-foreground); font-size: 0.875rem; line-height: 1.3 }

.reply:has(p) {
  display: flex;
  flex-wrap: wrap;
  align-items: center;
  justify-content: space-between;
  gap: 0.4rem 0.6rem;
  padding: 0.5rem 0.7rem;
  border-inline-start: 4px solid var(--guide);
  border-radius: 3px;
  background: var(--paper);
  box-shadow: 0 1px 4px #4a3a1640;
}

.answer { font: italic 1.1rem/1.3 var(--font-heading) }

.pointer { pointer-events: none }
.pointer circle { fill: none }
.halo { stroke: var(--paper); stroke-width: 14 }
.ring { stroke: var(--guide); stroke-width: 8 }
.pointer path { fill: var(--guide); stroke: var(--paper); stroke-width: 3; stroke-linejoin: round }

/* In one column she comes straight after the mountain, so her words and her arrows show together. */
@media (max-width: 56rem) {
  .guide { order: -1 }
}
