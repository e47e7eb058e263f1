.sun { fill: var(--sun) }
.halo { fill: var(--sun); opacity: 0.2 }
.far { fill: var(--far) }
.near { fill: var(--near) }
.snow { fill: var(--snow) }
.rock { fill: var(--rock) }
.shade { fill: #1f2580; opacity: 0.27 }
.gullies { fill: #1f2580; opacity: 0.14 }
.buttresses { fill: #fff; opacity: 0.1 }
.turf { fill: var(--turf) }
.pines { fill: var(--pines) }
.pole { stroke: var(--ink); stroke-width: 3; stroke-linecap: round }
.flag { fill: var(--slide) }

.billow-top { stop-color: #fff; stop-opacity: 0.98 }
.billow-belly { stop-color: var(--mist); stop-opacity: 0.93 }
.billow-base { stop-color: var(--mist); stop-opacity: 0 }

.cloud { pointer-events: none }
.bank { --wind: 1; transition: translate 2s ease-in, opacity 1.8s ease-in }
.bank:nth-of-type(even) { --wind: -1 }
.lifted .bank { translate: calc(var(--wind) * 520px) -30px; opacity: 0 }

@media (prefers-reduced-motion: no-preference) {
  .bank path { animation: drift 13s ease-in-out infinite alternate }
  .bank:nth-of-type(3n) path { animation-duration: 17s }
  .lifted .bank path { animation-play-state: paused }
}

@keyframes drift {
  to { translate: calc(var(--wind) * 36px) 0 }
}
