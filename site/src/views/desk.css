#desk {
  grid-area: desk;
  display: flex;
  flex-direction: column;
  min-height: 0;
  border-left: 1px solid var(--border);
}

.topics { flex: none; padding: 0 1rem; }
