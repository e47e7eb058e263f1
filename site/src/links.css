.span { pointer-events: none }
.edge, .body, .grain { fill: none }
.edge { stroke: var(--paper); stroke-width: calc(var(--width) + 4px) }
.body { stroke: var(--color); stroke-width: var(--width) }
.arrow { fill: var(--color); stroke: var(--paper); stroke-width: 2; stroke-linejoin: round }

.rope { --color: var(--rope); --width: 7px }
.rope .grain { stroke: #ffd98a; stroke-width: 4; stroke-dasharray: 3 5 }
.slide { --color: var(--slide); --width: 10px }
.slide .grain { stroke: #ffe3e3; stroke-width: 2.5; stroke-dasharray: 14 10; stroke-linecap: round }

.preview { opacity: 0.55 }

.mistaken { --color: #4a4f63; --width: 3px; opacity: 0.75 }
.mistaken .body { stroke-dasharray: 7 6 }
.mistaken .grain { display: none }
