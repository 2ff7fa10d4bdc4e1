.choice { display: grid; grid-template-columns: 6.5rem 1fr; align-items: center; gap: .5rem }
.choice > span { font-size: .85rem; font-weight: 600; line-height: 1.2 }
.choice small { display: block; font-size: .75rem; font-weight: 400; color: var(--muted-foreground) }
.segmented { display: flex; width: auto }
.segmented button { flex: 1 }

.reminder { font-size: .85rem; line-height: 1.25 }

/* It takes up the panel's spare room, so no control above it moves when the reminder comes or goes. */
.readout { flex: 1; display: flex; align-items: center; gap: 1rem }
#reading { display: grid; font-variant-numeric: tabular-nums }
#reading b { font-size: 1.5rem; line-height: 1.2 }
