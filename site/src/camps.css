.camp { cursor: pointer; outline: none }
.camp[aria-disabled="true"] { cursor: default; opacity: 1 }
text { text-anchor: middle; dominant-baseline: central }

.disc { fill: var(--paper); stroke: #56628a; stroke-width: 2 }
.camp-number { fill: var(--ink); font: 700 20px var(--font-sans) }
.terminus .disc { fill: var(--ink); stroke: var(--paper) }
.terminus .camp-number { fill: var(--paper) }
.on-route .disc { stroke: var(--route); stroke-width: 5 }

.reach { fill: var(--route); fill-opacity: 0; transition: fill-opacity 0.15s }
.in-reach .reach { fill-opacity: 0.2 }
.in-reach:hover .reach { fill-opacity: 0.45 }
.camp:focus-visible .reach { stroke: var(--ink); stroke-width: 3 }

.drawing .reach { fill: var(--rope) }
.anchor .reach { fill-opacity: 0.9 }

.checked .disc { fill: #d9f2dc }
.suspect .disc { fill: #ffe9a3 }
.rope-foot .disc { fill: var(--rope) }
.slide-top .disc { fill: var(--slide) }
.rope-foot .camp-number, .slide-top .camp-number { fill: #fff }

.verdict circle { stroke: var(--paper); stroke-width: 1.5 }
.checked .verdict circle { fill: var(--fits) }
.suspect .verdict circle { fill: var(--ink) }
.verdict path { fill: none; stroke: #fff; stroke-width: 2.5; stroke-linecap: round }
.verdict text { fill: #ffe9a3; font: 700 15px var(--font-sans) }

.day {
  fill: var(--route);
  font: 700 16px var(--font-sans);
  stroke: var(--paper);
  stroke-width: 5;
  stroke-linejoin: round;
  paint-order: stroke;
  pointer-events: none;
}

.envelope { fill: var(--slide); stroke: var(--paper); stroke-width: 2.5; stroke-linejoin: round; pointer-events: none }

@media (prefers-reduced-motion: no-preference) {
  .envelope { animation: drop 0.5s ease-out }
}

@keyframes drop {
  from { translate: 0 -40px; opacity: 0 }
}

@media (max-width: 36rem) {
  .disc { r: 25px }
  .reach { r: 35px }
  .camp-number { font-size: 27px }
  .verdict { scale: 1.25 }
  .day { font-size: 21px; translate: 0 6px }
}
