.peg { stroke: #4d3826; stroke-width: 6; stroke-linecap: round }
.tape { fill: var(--tape) }
.tick { stroke: #4a3b0c }
text { fill: #33290a; font-size: 13px; font-weight: 700; text-anchor: middle }

.reel circle { fill: #e2572b; stroke: var(--tape); stroke-width: 4 }
.reel path { stroke: #fff3d6; stroke-width: 3; stroke-linecap: round }

.hint { stroke: #fff; stroke-width: 3; stroke-linecap: round; stroke-dasharray: 1 11; animation: march .8s linear infinite }
.beckon { fill: #fff; animation: beckon 1.6s ease-out infinite }

@keyframes march { to { stroke-dashoffset: -12 } }
@keyframes beckon { to { transform: scale(2.3); opacity: 0 } }

@media (prefers-reduced-motion: reduce) { .hint, .beckon { animation: none } }
@media (max-width: 40rem) { .meter-tag > * { transform: scale(1.9) } }
