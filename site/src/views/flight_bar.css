#flight-bar {
  display: flex;
  align-items: center;
  justify-content: space-between;
  gap: 0.4rem 1rem;
  height: 3.4rem;
  padding: 0 1rem;
  border-top: 1px solid var(--border);
  outline: none;
}

p { margin: 0; }
.summary { display: grid; min-width: 0; line-height: 1.3; }
.summary > * { overflow: hidden; text-overflow: ellipsis; white-space: nowrap; }
.summary small { color: var(--muted-foreground); }

.controls { display: flex; flex: none; gap: 0.35rem; }
.wait { border-color: var(--drain); color: var(--drain); }

.legend { display: flex; gap: 1rem; font-size: 0.8rem; white-space: nowrap; }

.legend span::before {
  content: "";
  display: inline-block;
  width: 1.1rem;
  margin-right: 0.35rem;
  vertical-align: middle;
}

.transfer::before { border-top: 3px solid var(--primary); }
.miss::before { border-top: 2px dashed var(--drain); }
.peak::before { height: 0.8rem; background: rgb(255 200 87 / 0.16); }

@media (width < 74rem) {
  .legend { display: none; }
}

@media (width < 46rem) {
  #flight-bar { flex-wrap: wrap; height: auto; min-height: 3.4rem; padding-block: 0.5rem; }
  .controls { flex: 1 1 100%; flex-wrap: wrap; }

  /* Wait comes and goes as a flight moves, so it's at the row's free end and shifts no other button. */
  .wait { order: 1; }
}
