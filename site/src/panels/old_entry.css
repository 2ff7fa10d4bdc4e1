/* It stays above the verdict, which goes first on a narrow screen. */
.old-entry {
  order: -2;
  grid-column: 1 / -1;
  display: flex;
  flex-wrap: wrap;
  justify-content: space-between;
  align-items: center;
  border: 2px dashed var(--tape);
  border-radius: 12px;
  outline: none;
  background: color-mix(in srgb, var(--tape) 22%, var(--paper));
}
h2 { display: flex; align-items: center; gap: .5rem; margin-bottom: .3rem }
h2 :global(svg) { flex: none }
.onward { flex-wrap: wrap }
