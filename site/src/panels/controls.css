.step { display: grid; gap: .45rem }
h3 { display: flex; justify-content: space-between; align-items: baseline; font-size: .85rem }
output { font-size: 1.1rem; font-variant-numeric: tabular-nums }
.slider { display: flex; align-items: center; gap: .5rem }
.slider input { flex: 1; min-width: 0 }
.sounded { opacity: 1; background: none; border: 1px dashed var(--rule); font-weight: 700 }
.panel { align-self: stretch; align-content: space-between }
