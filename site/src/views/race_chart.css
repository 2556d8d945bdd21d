.race { display: block; width: 100%; overflow: visible; fill: none }
.axis { stroke: var(--rule) }
text { fill: var(--muted-foreground); font-size: 10px }
circle { fill: var(--popover); stroke: var(--foreground); stroke-width: 1.5 }
.runner { stroke-width: 1.5; stroke-linejoin: round }
.own { stroke-width: 3 }
.forecast { stroke-dasharray: 3 3 }
