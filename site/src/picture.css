.picture { display: block; width: 100%; height: 100%; user-select: none }

.trail-bed { fill: none; stroke: var(--paper); stroke-width: 10; opacity: 0.7 }

.trail {
  fill: none;
  stroke: #56628a;
  stroke-width: 3.5;
  stroke-dasharray: 0 9;
  stroke-linecap: round;
}

.route { fill: none; stroke: var(--route); stroke-width: 7; stroke-linecap: round }
