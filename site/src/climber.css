.climber { pointer-events: none }
.figure { stroke: var(--ink); stroke-width: 1.5 }
.limbs { fill: none; stroke-width: 3.5; stroke-linecap: round; stroke-linejoin: round }
.pack { fill: #ffc93c }
.coat, .hat { fill: #ee5a36 }
.face { fill: #ffdcb8 }

.cry {
  fill: var(--ink);
  font: italic 700 26px var(--font-heading);
  text-anchor: middle;
  stroke: var(--paper);
  stroke-width: 7;
  stroke-linejoin: round;
  paint-order: stroke;
}

.confetti { --reach: 150px; fill: #ffc93c; opacity: 0 }
g:nth-child(3n) > .confetti { --reach: 105px; fill: var(--slide) }
g:nth-child(3n + 1) > .confetti { --reach: 195px; fill: #fff }

@media (prefers-reduced-motion: no-preference) {
  .planning { transition: translate 0.25s ease-out }
  .marching .figure { animation: stride 0.13s ease-in-out infinite alternate }
  .confetti { animation: burst 1.6s cubic-bezier(0.1, 0.7, 0.3, 1) }
}

@keyframes stride {
  to { translate: 0 -4px; rotate: 3deg }
}

@keyframes burst {
  0%, 70% { opacity: 1 }
  to { translate: 0 var(--reach) }
}
