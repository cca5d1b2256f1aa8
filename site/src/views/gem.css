polygon { fill-opacity: 0.92 }
polygon.front { fill-opacity: 0.7 }
polygon.dimmed { fill: #39353f }
path, circle { fill: none; stroke: white; stroke-linecap: round }
.sheen { fill: url(#sheen); stroke: none }
.seen-edges { stroke-width: 0.55; stroke-opacity: 0.85 }
.hidden-edges { stroke-width: 0.4; stroke-opacity: 0.5 }

.has-picked-edges :is(polygon, .sheen) { opacity: 0.6 }
.has-picked-edges .seen-edges { stroke-opacity: 0.35 }
.has-picked-edges .hidden-edges { stroke-opacity: 0.2 }
.picked-seen { stroke: var(--picked); stroke-width: 1.6 }
.picked-hidden { stroke: var(--picked); stroke-width: 1.1; stroke-linecap: butt }

.leaves polygon { fill-opacity: 0.85 }
.leaves .sheen { stroke: #fffd; stroke-width: 0.45; stroke-linejoin: round }

.thumbnail { display: block; width: 100% }
.thumbnail .seen-edges { stroke-width: 1.8; stroke-opacity: 0.7 }
.thumbnail .hidden-edges { stroke-width: 1.2; stroke-opacity: 0.2; stroke-dasharray: none }
.unclosed { stroke-width: 2; stroke-opacity: 0.35; stroke-dasharray: 4 10 }
