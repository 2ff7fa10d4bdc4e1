.panel { gap: .5rem; align-content: start }
h3 { font-size: .85rem }

.panel :global([role=tablist]) { display: grid; gap: 0; margin: 0 -.5rem; border: 0; box-shadow: none }
.panel :global([role=tabpanel]) { margin: 0; padding: 0 }
.panel :global([role=tab]) {
  display: grid;
  grid-template-columns: 6.3rem 1fr 3.8rem;
  align-items: center;
  min-height: 2rem;
  margin: 0;
  padding: 0 .5rem;
  border: 0;
  border-radius: 6px;
  box-shadow: none;
  text-align: start;
}
.panel :global([role=tab][aria-selected=true]) { background: var(--muted) }
.panel b { text-align: end; font-variant-numeric: tabular-nums }

.track { position: relative; height: 1.2rem; background: linear-gradient(var(--muted-foreground) 0 0) center / 1px 100% no-repeat }
.track i { position: absolute; inset-block: .25rem; background: #f08a3c }

/* Forced colors would erase the bars, which are backgrounds, and turn the chosen cause's text pale. */
@media (forced-colors: active) {
  .panel :global([role=tab]) { color: CanvasText }
  .panel :global([role=tab][aria-selected=true]) { forced-color-adjust: none; background: Highlight; color: HighlightText }
  .track { forced-color-adjust: none; background-image: linear-gradient(currentColor 0 0) }
  .track i { background: currentColor }
}
