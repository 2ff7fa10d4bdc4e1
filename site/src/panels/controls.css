/* The header is as tall as the slider's buttons, so nothing moves when its own comes and goes. */
.step { display: grid; grid-template-rows: 1fr 1fr auto; gap: .45rem }
header { display: flex; flex-wrap: wrap; justify-content: space-between; align-items: center }
header button { padding-inline: .25rem }
h3 { display: flex; align-items: baseline; gap: .5rem; font-size: .85rem }
output { font-size: 1.1rem; font-variant-numeric: tabular-nums }
.slider { display: flex; align-items: center; gap: .5rem }
.slider input { flex: 1; min-width: 0 }
.sounded { opacity: 1; background: none; border: 1px dashed var(--rule); font-weight: 700 }
.panel { display: flex; flex-direction: column; align-self: stretch }
