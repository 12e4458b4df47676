.handover {
  display: grid;
  flex: none;
  grid-template-columns: 1fr auto;
  align-content: center;
  gap: 0 1rem;
  padding-block: 0.25rem;
  line-height: 1.3;
  white-space: normal;
}

.handover small { color: var(--muted-foreground); }
.note { grid-column: 1 / -1; }

/* A disabled choice says why, so it isn't faded as far as other disabled items are. */
.handover:disabled { opacity: 0.8; color: var(--muted-foreground); }
