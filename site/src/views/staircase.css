.staircase { width: 100%; max-width: 28rem; font-size: 10px }

.band rect { fill: var(--band); opacity: .12 }
.band text { fill: var(--band) }

.stair path { fill: none; stroke: var(--foreground); stroke-width: 1.5; stroke-linejoin: round }
.stair.draft path { stroke-dasharray: 4 3 }
.stair circle { fill: var(--band); stroke: var(--paper); stroke-width: 1.5 }
.stair text { text-anchor: middle }
.value { fill: var(--paper); font-weight: 700; font-size: 11px }
.name { fill: var(--muted-foreground) }
