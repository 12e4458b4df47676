/* The height is fixed, so that nothing shifts under a drag that adds a gate. */
.gates {
  position: relative;
  display: grid;
  grid-template: minmax(0, 1fr) / var(--names) 1fr;
  height: 3.5rem;
  margin-top: 0.2rem;
  padding-top: 0.35rem;
  border-top: 1px solid var(--border);
}

p {
  position: sticky;
  left: 0;
  z-index: 3;
  background: var(--card);
  display: grid;
  align-content: center;
  margin: 0;
  padding-left: 1rem;
  line-height: 1.2;
  white-space: nowrap;
}

b { font-size: 0.85rem; }
small { font-size: 0.72rem; line-height: 1.25; color: var(--muted-foreground); }

.apron { display: flex; flex-direction: column-reverse; justify-content: center; gap: 2px; }

.gate {
  position: relative;
  flex: 0 1 0.8rem;
  background: repeating-linear-gradient(135deg, rgb(255 255 255 / 0.1) 0 2px, transparent 2px 6px);
}

i { position: absolute; height: 100%; border-radius: 2px; background: #a9c4e0; }
