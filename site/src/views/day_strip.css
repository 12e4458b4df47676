[role="status"] { display: contents; }

.strip {
  position: absolute;
  top: 0.5rem;
  left: 0.6rem;
  display: flex;
  align-items: center;
  gap: 0.5rem;
  margin: 0;
  padding: 0.25rem 0.7rem;
  border-radius: 0.6rem;
  font-size: 0.9rem;
  white-space: nowrap;
  background: rgb(8 20 34 / 0.85);
}

.strip span { color: var(--muted-foreground); }
.clock { font-size: 1.3rem; color: var(--primary); }
#takings { min-width: 7.2rem; }
#last-day { flex-wrap: wrap; row-gap: 0; }

@media (width < 28rem) {
  .strip { left: 0.3rem; font-size: 0.75rem; }
}
