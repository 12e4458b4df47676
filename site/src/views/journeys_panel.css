.chart {
  display: grid;
  grid-template-columns: 1.9rem repeat(12, minmax(0, 1fr));
  grid-auto-rows: 1.1rem;
  gap: 2px;
}

.chart span {
  align-self: center;
  font-size: 0.62rem;
  line-height: 1;
  color: var(--muted-foreground);
}

.chart .to { text-align: center; }

p b, .square { --tint: 255 200 87; }
p b.nonstop, .square.nonstop { --tint: 125 205 255; }
p b { color: rgb(var(--tint)); }

.square {
  display: grid;
  place-content: center;
  min-height: 0;
  padding: 0;
  border-radius: 3px;
  background: var(--muted);
  color: #0a1624;
  font-size: 0.68rem;
  font-weight: 700;
  cursor: pointer;
}

.square.sold { background: rgb(var(--tint) / calc(0.55 + 0.6 * var(--share))); }
.square[aria-pressed="true"] { box-shadow: 0 0 0 2px white; }
.sold-count { white-space: nowrap; }
