.chooser { width: min(40rem, 100vw - 1rem); max-width: none }

/* Only the choices scroll, so the warning and the buttons stay in sight. */
.chooser[open], form { display: flex; flex-direction: column }
form { max-width: none; min-height: 0; gap: .75rem }
.choices {
  display: grid;
  gap: 1rem;
  min-height: 4rem;
  overflow-y: auto;
  margin-inline: -.5rem;
  padding: .5rem;
  border-block: 1px solid var(--rule);
}
footer { padding-top: 0; border-top: none }
.reaches { display: grid; gap: .4rem }

.reach {
  display: grid;
  grid-template-columns: auto 1fr auto;
  align-items: center;
  gap: .1rem .6rem;
  width: auto;
  padding: .5rem .75rem;
  border: 1px solid var(--rule);
  border-radius: 8px;
  cursor: pointer;
}
.reach:has(:checked) { border-color: var(--primary); background: var(--muted) }
.reach small, .reach :global(.standing) { grid-column: 2 / -1 }
.reach input { grid-area: 1 / 1 }
.reach b { grid-area: 1 / 2 }
.reach :global(.stars) { grid-area: 1 / 3 }
