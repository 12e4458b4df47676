figure { margin: 0.5rem 0 0; }
figcaption { margin-top: 0.4rem; font-size: 0.8rem; color: var(--muted-foreground); }

.days {
  display: grid;
  grid-template: 7rem / repeat(var(--days), minmax(0, 1fr));
  background: linear-gradient(var(--muted-foreground), var(--muted-foreground)) 0 var(--zero) / 100% 1px no-repeat;
}

.days div { position: relative; width: 80%; border-radius: 2px; background: currentColor; }
