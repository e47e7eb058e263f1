.debrief { display: grid; gap: 0.7rem }
h2 { font-size: 2rem; outline: none }
p, ul, li { margin: 0; padding: 0 }

ul { display: grid; gap: 0.45rem; list-style: none }
li { display: flex; align-items: center; gap: 0.6rem; color: var(--muted-foreground); font-size: 0.9rem }
li.earned { color: inherit }

.star { display: flex; color: #9c927a }
.star :global(svg) { width: 1.8rem; height: 1.8rem; stroke-width: 1.5 }
.earned .star { color: var(--rope) }
.earned .star :global(svg) { fill: #ffc93c }

.replays { display: grid; grid-template-columns: 1fr 1fr; gap: 0.5rem }

.replays button {
  flex-direction: column;
  gap: 0;
  height: auto;
  padding-block: 0.45rem;
  border: 1.5px solid #b9c4e4;
  background: var(--paper);
}

.replays button[aria-pressed="true"] { border-color: var(--route); background: #e3e9f9 }
.replays small { color: var(--route); font-weight: 700 }

.onward { display: flex; gap: 0.5rem }
.onward a { flex: 1; height: 2.75rem }
.onward a:not(.primary) { border: 1.5px solid var(--route); background: var(--paper); color: var(--route) }

.real-links h3 { margin: 0.4rem 0 0.5rem; font: 700 1.25rem var(--font-heading) }
.real-links ul { grid-template-columns: repeat(auto-fill, minmax(10.5rem, 1fr)) }
.real-links li { padding-inline-start: 0.5rem; border-inline-start: 4px solid var(--rope); color: inherit }
.real-links li.down { border-color: var(--slide) }

@media (prefers-reduced-motion: no-preference) {
  .earned .star { animation: pop 0.6s 0.3s backwards cubic-bezier(0.3, 1.8, 0.5, 1) }
  .earned:nth-child(2) .star { animation-delay: 0.6s }
  .earned:nth-child(3) .star { animation-delay: 0.9s }
}

@keyframes pop {
  from { scale: 0; rotate: -90deg }
}
