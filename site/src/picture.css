.picture { display: block; width: 100%; height: 100%; user-select: none }
text { text-anchor: middle; dominant-baseline: central }

.trail-bed { fill: none; stroke: var(--paper); stroke-width: 10; opacity: 0.7 }

.trail {
  fill: none;
  stroke: #56628a;
  stroke-width: 3.5;
  stroke-dasharray: 0 9;
  stroke-linecap: round;
}

.disc { fill: var(--paper); stroke: #56628a; stroke-width: 2 }
.camp-number { fill: var(--ink); font: 700 20px var(--font-sans) }
.terminus .disc { fill: var(--ink); stroke: var(--paper) }
.terminus .camp-number { fill: var(--paper) }
