.rank { text-align: center; }
.rank :is(p, h2) { margin: 0; }
h2 { font-size: 2rem; }
.stars { font-size: 1.8rem; letter-spacing: 0.15em; color: var(--primary); }

dl { display: flex; flex-wrap: wrap; justify-content: space-between; gap: 0.5rem 1rem; }
dl div { margin: 0; }
dt { font-size: 0.8rem; color: var(--muted-foreground); }
dd { margin: 0; font-size: 1.2rem; font-weight: 700; }
footer { display: flex; justify-content: end; gap: 0.5rem; margin-top: 1rem; }
