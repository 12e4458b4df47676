header {
  grid-area: header;
  display: flex;
  flex-wrap: wrap;
  align-items: center;
  gap: 0.4rem 2rem;
  padding: 0.45rem 1rem;
  border-bottom: 1px solid var(--border);
}

h1 { display: flex; align-items: center; gap: 0.5rem; margin: 0; font-size: 1.15rem; white-space: nowrap; }
h1 :global(svg) { color: var(--primary); fill: currentColor; }

dl { display: flex; gap: 1.75rem; margin: 0; }
dt { font-size: 0.66rem; letter-spacing: 0.08em; text-transform: uppercase; color: var(--muted-foreground); }
dd { margin: 0; font-size: 1.1rem; font-weight: 700; line-height: 1.2; white-space: nowrap; }
dd small { font-size: 0.75rem; font-weight: 400; color: var(--muted-foreground); }

.tools { display: flex; align-items: center; gap: 0.25rem; margin-left: auto; }
.tools .primary { margin-left: 0.5rem; font-weight: 700; }
