.logbook { grid-column: 1 / -1; grid-template-columns: minmax(0, 1fr); border-top: 6px solid var(--tape); outline: none; --row-background: var(--paper) }

/* Taking the focus mustn't scroll the masthead away. */
.logbook { scroll-margin-top: 10rem }

header { display: flex; flex-wrap: wrap; align-items: center; gap: .5rem }
h2 { margin-inline-end: auto }
.logbook :global(tr > *) { padding-inline: .5rem }
.logbook :global(.stars) { vertical-align: middle }

/* The table's own cards are only for a phone, and its twelve columns need far more room than that. */
@media (max-width: 70rem) {
  .logbook :global(:is(table, tbody)) { display: block }
  .logbook :global(thead) { display: none }
  .logbook :global(tbody tr) {
    display: grid;
    grid-template-columns: repeat(auto-fill, minmax(5.25rem, 1fr));
    gap: .4rem .25rem;
    padding: .75rem 0;
    border-top: 1px solid var(--rule);
    border-bottom: 0;
  }
  .logbook :global(tbody tr > *) { display: block; height: auto; padding: 0; border: 0; text-align: start; white-space: normal }
  .logbook :global(tbody tr > :first-child) { grid-column: 1 / -1 }
  .logbook :global(tbody tr > :nth-child(3)) { grid-column: span 2 }
  .logbook :global(tbody tr > :empty) { display: none }
  .logbook :global(tbody tr > :not(:first-child)::before) {
    content: attr(data-label);
    display: block;
    font-size: .75rem;
    color: var(--muted-foreground);
  }
}
