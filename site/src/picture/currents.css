.currents { animation: uncover 1.4s ease-in-out }
.true-bed { stroke: #d8c091; stroke-width: 7; paint-order: stroke; stroke-linejoin: round }
text { fill: #fff; stroke: #55326f; stroke-width: 4; paint-order: stroke; font-size: 15px; font-weight: 700; text-anchor: middle }

.legend {
  display: flex;
  justify-content: center;
  align-items: center;
  gap: .5em;
  margin-top: -1px;
  padding: .4rem;
  background: #3d3028;
  color: #f3e9d2;
  font-size: min(.78rem, 2.7vw);
}

/* Forced colors leave the picture as it is, so its key has to stay the same too. */
.swatches { display: flex; outline: 1px solid #fff4 }
.swatches i { forced-color-adjust: none; width: min(1.4rem, 2vw); height: .7rem }

@keyframes uncover { from { clip-path: inset(0 100% 0 0) } to { clip-path: inset(0) } }
@media (prefers-reduced-motion: reduce) { .currents { animation: none } }
