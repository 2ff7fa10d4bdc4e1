.sun { fill: #fff8dc }
.cloud { stroke: #fff; stroke-width: 15; stroke-linecap: round; opacity: .7 }
.far-hills { fill: #9dbdb9 }
.near-hills { fill: #7fa68c }
.shore { fill: #cdbb8e }

.shade-0 { fill: #3f7350 }
.shade-1 { fill: #54864f }
.shade-2 { fill: #7d9a45 }
.trunk { fill: #5a4532 }
.shadow { fill: #21402a; opacity: .2 }
.glint { fill: #fff6c2; opacity: .16 }

.rock { fill: #6f7473 }
.rock-light { fill: #9ba09a }
.wash { fill: #fff; opacity: .6 }
.weed { fill: none; stroke: #3c7f52; stroke-width: 3.5; stroke-linecap: round; opacity: .75 }
.blossom { fill: #fffbe8 }

.swirl {
  fill: none;
  stroke: #fff;
  stroke-width: 3.5;
  stroke-linecap: round;
  opacity: .65;
  animation: swirl 7s linear infinite;
}

.fleck {
  fill: #fff;
  transform-origin: 500px 110px;
  animation: drift cubic-bezier(.4, .2, .8, .6) infinite;
}
.fleck.returning { animation-name: return; animation-timing-function: linear }

.arrow { stroke: #0d3a45; stroke-width: 2.6 }
.arrow.returning { stroke: #6d1f6a }

@keyframes swirl { to { transform: rotate(1turn) } }
@keyframes drift {
  from { transform: scale(.42); opacity: 0 }
  20% { opacity: .75 }
  to { transform: scale(1); opacity: .75 }
}
@keyframes return {
  from { transform: scale(1); opacity: .9 }
  to { transform: scale(.6); opacity: .3 }
}

@media (prefers-reduced-motion: reduce) { .swirl { animation-play-state: paused } }
@media (max-width: 40rem) { .arrow { stroke-width: 3.6 } }
