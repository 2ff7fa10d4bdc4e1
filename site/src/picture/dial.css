.dial { width: 6rem; height: 6rem; flex: none }
.water { fill: #1d5a66 }
.ring { fill: none; stroke: var(--rule); stroke-width: 4 }
.elapsed { stroke: var(--downstream) }
.cup { fill: #e5ecea; stroke: #b9c7c6; stroke-width: 1.5; stroke-linejoin: round }
.marked { fill: #e2572b }
.vane { fill: var(--tape); transition: rotate .4s }
.upstream .vane { rotate: 180deg }
.upstream .water { fill: #5d2b5c }
.upstream .elapsed { stroke: var(--upstream) }
