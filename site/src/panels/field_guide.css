.guide-notes {
  display: grid;
  grid-column: 1 / -1;
  grid-template-columns: repeat(auto-fit, minmax(min(19rem, 100%), 1fr));
  gap: 1rem 2rem;
  padding-block: .5rem;
}
h3 { display: flex; align-items: center; gap: .5rem; margin-bottom: .3rem; font-size: 1rem }
h3 :global(svg) { color: var(--downstream) }
p { color: var(--muted-foreground) }
.help { width: min(44rem, 100vw - 1rem); max-width: none }
h2:focus { outline: none }
