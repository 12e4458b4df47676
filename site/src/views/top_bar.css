header {
  grid-area: header;
  display: flex;
  flex-wrap: wrap;
  align-items: center;
  gap: 0.4rem 2rem;
  padding: 0.45rem 1rem;
  border-bottom: 1px solid var(--border);
}

h1 {
  display: flex;
  align-items: center;
  gap: 0.5rem;
  margin: 0;
  font-size: 1.15rem;
  white-space: nowrap;
}

h1 :global(svg) { color: var(--primary); fill: currentColor; }

/* Long figures use up their gaps. If they could wrap the bar, a move would shift the whole page. */
dl { display: flex; flex: 1 0 23rem; gap: 1.75rem; margin: 0; }
dl, dl div { min-width: 0; }

dt {
  font-size: 0.66rem;
  letter-spacing: 0.08em;
  text-transform: uppercase;
  color: var(--muted-foreground);
}

dd { margin: 0; font-size: 1.1rem; font-weight: 700; line-height: 1.2; white-space: nowrap; }
dd small { font-size: 0.75rem; font-weight: 400; color: var(--muted-foreground); }

.tools { display: flex; align-items: center; gap: 0.25rem; margin-left: auto; }
.tools .primary { margin-left: 0.5rem; font-weight: 700; }

@media (width < 62rem) {
  header { position: sticky; top: 0; z-index: 5; column-gap: 1rem; background: var(--background); }
}

@media (width < 42rem) {
  header { gap: 0.3rem 0; padding-inline: 0.6rem; }
  h1 { flex: 1 0 calc(100% - 11rem); font-size: 1rem; }
  .tools { display: contents; }
  .tools .icon { width: 2.4rem; min-width: 0; }
  dl { order: 1; flex: 1 0 14rem; gap: 0.7rem; }
  dd { font-size: 0.92rem; }
  dt { font-size: 0.6rem; letter-spacing: 0; }
  dd small, .primary :global(svg) { display: none; }
  .tools .primary { order: 2; padding-inline: 0.6rem; }
}
