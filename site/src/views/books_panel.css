dl { display: grid; gap: 0.35rem; margin: 0; }
dl div { display: flex; justify-content: space-between; margin: 0; }
dl div:last-child { padding-top: 0.4rem; border-top: 1px solid var(--border); font-weight: 700; }
dt { font: inherit; color: inherit; }
dd { margin: 0; }
