#world {
  grid-area: world;
  position: relative;
  display: grid;
  place-items: center;
  container-type: size;
  overflow: hidden;
  background: #0d2c4a;
}

#world :global(canvas) {
  position: absolute;
  inset: 0;
  width: 100%;
  height: 100%;
}

/* This box covers the same part of the canvases as the map's 1000 by 540 units. */
.places {
  position: relative;
  width: min(100cqw, 100cqh * 1000 / 540);
  aspect-ratio: 1000 / 540;
}

.place {
  position: absolute;
  width: 2rem;
  height: 2rem;
  min-height: 0;
  padding: 0;
  border-radius: 50%;
  translate: -50% -50%;
  cursor: pointer;
  color: #d5e2ea;
}

.place:hover { background: none; box-shadow: 0 0 0 2px rgb(255 255 255 / 0.5); }

.place[aria-pressed="true"] {
  background: none;
  box-shadow: 0 0 0 2px white, 0 0 1rem 2px rgb(255 255 255 / 0.4);
}

.place span {
  position: absolute;
  top: 88%;
  left: 50%;
  translate: -50%;
  padding: 0 0.4em;
  border-radius: 0.3rem;
  font-size: clamp(0.6rem, min(1.45cqw, 3.2cqh), 0.9rem);
  white-space: nowrap;
  background: rgb(8 22 38 / 0.55);
}

.served span { color: white; font-weight: 600; background: rgb(8 22 38 / 0.85); }

/* While a day is flown, the labels make way for what's happening under them. */
.flying .place { box-shadow: none; }
.flying .place span { background: none; text-shadow: 0 0 3px black, 0 1px 2px black; }
