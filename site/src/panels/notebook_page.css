.notebook { grid-column: 1 / -1; grid-template-columns: minmax(0, 1fr); border-top: 6px solid var(--tape); --row-background: var(--paper) }
.notebook :global(td), .notebook :global(th) { white-space: nowrap }
.notebook :global(td:nth-child(2)) { white-space: normal }
.count { white-space: nowrap }
.note { display: flex; flex-wrap: wrap; align-items: center; gap: 0 .75rem }
.flagged { display: inline-flex; align-items: center; gap: .3rem }
#gaps ul { display: flex; flex-wrap: wrap; gap: .25rem 2rem; margin: .25rem 0 0; padding: 0; list-style: none }
#gaps li { display: flex; align-items: baseline; gap: .75rem; margin: 0 }
#sum { text-align: end; font-size: 1.05rem; font-variant-numeric: tabular-nums }
#sum b { border-bottom: 3px double; white-space: nowrap }

@media (max-width: 70rem) {
  .notebook :global(td), .notebook :global(th) { padding-inline: .3rem }
  .notebook :global(th), .notebook :global(th *) { white-space: normal }

  /* A note goes under its figures, where no width of theirs can push it out of sight. */
  .notebook :global(table) { display: grid; grid-template-columns: repeat(8, minmax(min-content, auto)) }
  .notebook :global(:is(thead, tbody, tr)) { display: grid; grid-column: 1 / -1; grid-template-columns: subgrid }
  .notebook :global(tr) { border-bottom: 1px solid var(--rule) }
  .notebook :global(tr > *) { height: auto; padding-block: .4rem; border-bottom: 0; align-content: end }
  .notebook :global(tr > :last-child) { grid-column: 1 / -1; padding-block: 0; contain: inline-size }
  .notebook :global(thead tr > :last-child) { height: 0; overflow: hidden }
  .note:not(:empty) { padding-bottom: .4rem }
}

@media (max-width: 40rem) {
  .notebook :global(td), .notebook :global(th) { font-size: .8rem }

  /* The turns and the span make way for the multiplication. */
  .notebook :global(tr > :is(:nth-child(2), :nth-child(3))) { display: none }
  .notebook :global(table) { grid-template-columns: repeat(6, minmax(min-content, auto)) }

  .note { gap: 0 .6rem; font-size: .75rem }
  .note :global(button) { font-size: inherit }
  .note :global(svg) { display: none }
}

@media (max-width: 24rem) {
  .notebook { padding-inline: .7rem }
  .notebook :global(td), .notebook :global(th) { padding-inline: .15rem; font-size: .75rem }
}
