#verdict { outline: none }
h2 { display: flex; justify-content: space-between; align-items: center; gap: .5rem }

.goals { display: grid; gap: .15rem; margin: 0; padding: 0; list-style: none }
.goals li { display: flex; align-items: center; gap: .5rem; margin: 0; color: var(--flag) }
.goals :global(svg) { flex: none }
.goals .met { color: light-dark(#2c6e3f, #8bd49f) }

.stars { display: inline-flex; flex: none; font-size: 1rem; color: light-dark(#b3a98e, #667072) }
.earned { color: #c28f06 }
.earned :global(svg) { fill: var(--tape) }

@media (max-width: 60rem) { #verdict { order: -1 } }
