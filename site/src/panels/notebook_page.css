.notebook { grid-column: 1 / -1; grid-template-columns: minmax(0, 1fr); border-top: 6px solid var(--tape); --row-background: var(--paper) }
.notebook :global(td), .notebook :global(th) { white-space: nowrap }
.note { display: flex; align-items: center; gap: .75rem }
.flagged { display: inline-flex; align-items: center; gap: .3rem }
#gaps ul { display: flex; flex-wrap: wrap; gap: .25rem 2rem; margin: .25rem 0 0; padding: 0; list-style: none }
#gaps li { display: flex; align-items: baseline; gap: .75rem; margin: 0 }
#sum { text-align: end; font-size: 1.05rem; font-variant-numeric: tabular-nums }
#sum b { border-bottom: 3px double; white-space: nowrap }

@media (max-width: 40rem) {
  .notebook :global(td), .notebook :global(th) { padding-inline: .3rem; font-size: .8rem }
  .notebook :global(th), .notebook :global(th *) { white-space: normal }

  /* The turns and the span make way for the multiplication. */
  .notebook :global(tr > :is(:nth-child(2), :nth-child(3))) { display: none }

  /* A note goes under its figures, where no width of theirs can push it out of sight. */
  .notebook :global(table) { display: grid; grid-template-columns: repeat(6, auto) }
  .notebook :global(:is(thead, tbody, tr)) { display: grid; grid-column: 1 / -1; grid-template-columns: subgrid }
  .notebook :global(tr) { border-bottom: 1px solid var(--rule) }
  .notebook :global(tr > *) { height: auto; padding-block: .4rem; border-bottom: 0; align-content: end }
  .notebook :global(tr > :last-child) { grid-column: 1 / -1; padding-block: 0; contain: inline-size }
  .notebook :global(thead tr > :last-child) { height: 0; overflow: hidden }
  .note { flex-wrap: wrap; gap: 0 .6rem; font-size: .75rem }
  .note:not(:empty) { padding-bottom: .4rem }
  .note :global(button) { font-size: inherit }
  .note :global(svg) { display: none }
}
