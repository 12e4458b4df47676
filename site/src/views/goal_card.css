.goal {
  display: grid;
  gap: 0.25rem;
  padding: 0.8rem 1rem;
  background: linear-gradient(135deg, rgb(255 200 87 / 0.14), transparent 80%), var(--card);
}

h2 { margin: 0; font-size: 1.1rem; }

small {
  font-size: 0.68rem;
  letter-spacing: 0.08em;
  text-transform: uppercase;
  color: var(--primary);
}

p { margin: 0; font-size: 0.88rem; line-height: 1.35; }

.progress, .news {
  display: flex;
  align-items: center;
  gap: 0.6rem;
  margin-top: 0.2rem;
  font-size: 0.8rem;
}

.progress .bar { flex: 1; }
.news { color: #ffb3d9; }
