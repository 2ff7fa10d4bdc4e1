.gliding { transition: transform .25s ease-out }

.far-leg, .near-leg, .sleeve, .strap, .face { fill: none; stroke-linecap: round; stroke-linejoin: round }
.far-leg { stroke: #4c5137; stroke-width: 21 }
.near-leg { stroke: #686d47; stroke-width: 22 }
.waders { fill: #686d47 }
.strap { stroke: #33372a; stroke-width: 3.5 }
.jacket { fill: #e2572b }
.sleeve { stroke: #f06f3c; stroke-width: 14 }
.skin { fill: #d9a173 }
.hair { fill: #3b2519 }
.face { stroke: #3b2519; stroke-width: 2.2 }
.hat { fill: #f1e2b8 }

.rod { stroke: #eef2f1; stroke-width: 4 }
.rod-bands { stroke: #c03a2b; stroke-width: 4; stroke-dasharray: 19 }

.yoke { fill: none; stroke: #eef2f1; stroke-width: 2 }
.fin { fill: var(--tape) }
.cups { fill: #fff; stroke: #17454f }
.turning { animation: turn .14s linear infinite alternate }

@keyframes turn { to { transform: scaleX(-1) } }

@media (prefers-reduced-motion: reduce) {
  .gliding { transition: none }
  .turning { animation: none }
}
