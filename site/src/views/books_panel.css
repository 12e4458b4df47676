dl { display: grid; gap: 0.35rem; margin: 0; }
dl div { display: flex; justify-content: space-between; margin: 0; }
dl div:last-child { padding-top: 0.4rem; border-top: 1px solid var(--border); font-weight: 700; }
dt { font: inherit; color: inherit; }
dd { margin: 0; }

figure { margin: 0.5rem 0 0; }
figcaption { margin-top: 0.4rem; font-size: 0.8rem; color: var(--muted-foreground); }

.days {
  display: grid;
  grid-template: 7rem / repeat(var(--days), minmax(0, 1fr));
  background: linear-gradient(var(--muted-foreground), var(--muted-foreground)) 0 var(--zero) / 100% 1px no-repeat;
}

.days div { position: relative; width: 80%; border-radius: 2px; background: currentColor; }
