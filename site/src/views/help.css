.help { width: 62rem; max-width: calc(100vw - 1.5rem); }

.points {
  display: grid;
  grid-template-columns: repeat(auto-fit, minmax(15rem, 1fr));
  gap: 1rem 1.75rem;
  margin: 1rem 0;
}

h2 { outline: none; }
h3 { margin: 0 0 0.15rem; font-size: 1rem; color: var(--primary); }
section p { margin: 0; }
.primary { display: flex; margin: 1rem 0 0 auto; }
