.handover { flex-wrap: wrap; justify-content: space-between; gap: 0 1rem; }
.handover small { color: var(--muted-foreground); }
.note { flex-basis: 100%; }
