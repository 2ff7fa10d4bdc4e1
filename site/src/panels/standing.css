.standing { font-size: .85rem; font-weight: 400 }
.signed { font-weight: 600; color: light-dark(#2c6e3f, #8bd49f) }
.signed :global(svg) { display: inline; margin-inline-end: .3rem; vertical-align: -.15em }

.standings { display: grid; grid-template-columns: repeat(auto-fit, minmax(14rem, 1fr)); gap: .4rem; margin: 0 }
.standings div { padding: .5rem .75rem; border-radius: 8px; background: var(--desk) }
dt { font-weight: 700; color: inherit }
dd { margin: 0 }
