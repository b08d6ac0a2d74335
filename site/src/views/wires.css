svg { position: absolute; z-index: 1; width: 100%; height: 100%; overflow: visible; pointer-events: none }
polygon { fill: var(--gray); opacity: 0.07 }
polygon.odd { opacity: 0.17 }
.wire { fill: none; stroke: var(--tone); stroke-width: 2; stroke-linejoin: round }
path { stroke-dasharray: 4 3 }
circle { fill: var(--tone); stroke: var(--panel) }
circle.unused { fill: var(--panel); stroke: var(--tone) }
