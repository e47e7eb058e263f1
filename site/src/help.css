.briefing { padding: 0.9rem 1rem; border-radius: 3px; background: var(--paper); box-shadow: 0 1px 4px #4a3a1640; rotate: -0.4deg }
.briefing p { margin: 0 0 0.6rem; font: italic 1.05rem/1.35 var(--font-heading) }
ol, ul { display: grid; gap: 0.35rem; padding-inline-start: 1.2rem }
ol { margin-bottom: 0 }
li { margin: 0 }

.help { width: 44rem }
.help h2 { outline: none }
.help :global(dl.shortcuts) { display: block; columns: 13rem; column-gap: 2.5rem }

figure { margin-inline: 0; padding: 0.5rem 1rem 0.75rem; border-radius: var(--radius); background: var(--desk) }
figure svg { display: block; width: 100%; max-width: 28rem; margin-inline: auto }
figcaption { text-align: center }

path { fill: none; stroke-linecap: round; stroke-linejoin: round }
.ground { stroke: #56628a; stroke-width: 2.5; stroke-dasharray: 0 5 }
.rope { stroke: var(--rope); stroke-width: 4 }
.hop { stroke: var(--route); stroke-width: 3 }
circle { fill: var(--paper); stroke: #56628a; stroke-width: 1.5 }
text { fill: var(--ink); font: 700 14px var(--font-sans); text-anchor: middle; dominant-baseline: central }
.rope-name { fill: var(--rope) }
.hop-name { fill: var(--route) }
