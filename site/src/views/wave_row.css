.waves {
  position: relative;
  display: grid;
  grid-template-columns: var(--names) 1fr;
  height: 1.9rem;
  outline: none;
}

.adder { position: sticky; left: 0; z-index: 3; padding-left: 1rem; background: var(--card); }
.adder .small { height: 100%; min-height: 0; }

.markers { position: relative; cursor: copy; }

.markers p {
  margin: 0 0 0 2rem;
  font-size: 0.8rem;
  line-height: 1.9rem;
  pointer-events: none;
}

.wave, .wave:hover {
  position: absolute;
  z-index: 1;
  display: block;
  height: 100%;
  min-height: 0;
  padding: 0;
  border: 1px solid var(--wave);
  border-radius: 6px 6px 6px 0;
  background: #16456b;
  color: white;
  font-size: 0.68rem;
  font-weight: 700;
  line-height: 1;
  text-align: center;
  white-space: normal;
  cursor: grab;
  touch-action: none;
}

.wave:active { cursor: grabbing; }
.wave[aria-pressed="true"] { background: var(--wave); color: var(--background); }

.bands { position: absolute; inset: 0 0 0 var(--names); pointer-events: none; }

.bands i {
  position: absolute;
  height: 100%;
  border-inline: 1px solid color-mix(in srgb, var(--wave) 45%, transparent);
  background: color-mix(in srgb, var(--wave) 12%, transparent);
}

.bands .picked { border-color: var(--wave); }

form { display: flex; flex-direction: row; align-items: end; gap: 0.5rem; }
form label { flex: 1; }
form button { align-self: end; }
