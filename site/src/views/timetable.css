#timetable {
  --names: 6.75rem;
  --lane: 2.75rem;
  --block: 1.65rem;
  --thread-opacity: 0.7;
  grid-area: timetable;
  position: relative;
  border-top: 1px solid var(--border);
  background: var(--card);
}

#timetable.crowded { --lane: 1.7rem; --block: 1.45rem; --thread-opacity: 0.25; }

@media (height < 46rem) {
  #timetable { --lane: 2.2rem; --block: 1.45rem; }
  #timetable.crowded { --lane: 1.5rem; --block: 1.35rem; }
}

/* This lies over the foot of the map, so that nothing shifts under a drag. */
#stopped {
  position: absolute;
  bottom: calc(100% + 0.4rem);
  inset-inline: 0.6rem;
  width: fit-content;
  margin: 0 auto;
  padding: 0.25rem 0.7rem;
  border: 1px solid var(--drain);
  border-radius: 0.6rem;
  background: var(--background);
  pointer-events: none;
}

/* In a window that scrolls, the map's foot may be out of sight. */
@media (width < 62rem), (height < 32rem) {
  #stopped { position: fixed; z-index: 4; bottom: 0.6rem; }
}

.stopping { color: var(--drain); }

.scroller { overflow-x: auto; scroll-padding-left: var(--names); }
.board { position: relative; min-width: 55rem; padding: 1.5rem 0 0.4rem; user-select: none; }

.hours { position: absolute; inset: 0 0 0 var(--names); overflow: hidden; }

.hours div {
  position: absolute;
  top: 1.4rem;
  bottom: 0;
  border-left: 1px solid rgb(255 255 255 / 0.06);
}

.hours .peak { background: rgb(255 200 87 / 0.055); }

.hours span {
  position: absolute;
  top: -1.15rem;
  translate: -50%;
  font-size: 0.68rem;
  color: var(--muted-foreground);
}

.playhead {
  position: absolute;
  z-index: 2;
  width: 2px;
  height: 100%;
  background: white;
  box-shadow: 0 0 0.6rem white;
}

.lanes { position: relative; }

.lane {
  display: grid;
  grid-template-columns: var(--names) 1fr;
  align-items: center;
  height: var(--lane);
}

.name {
  position: sticky;
  left: 0;
  z-index: 3;
  line-height: var(--lane);
  background: var(--card);
  margin: 0;
  padding-left: 1rem;
  white-space: nowrap;
}

.name small { font-size: 0.68rem; color: var(--muted-foreground); }

.track {
  position: relative;
  height: var(--block);
  background: linear-gradient(var(--border), var(--border)) center / 100% 1px no-repeat;
}

.idle {
  width: fit-content;
  margin: 0 0 0 2rem;
  padding: 0 0.5rem;
  line-height: var(--block);
  color: var(--muted-foreground);
  background: var(--card);
}

/* The bar along a flight's foot shows how full it's expected to be. Its two cities take a line each
   if they don't fit on one. */
.flight, .flight:hover {
  --tone: 80% 72%;
  contain: size layout style;
  position: absolute;
  z-index: 1;
  display: flex;
  flex-wrap: wrap;
  place-content: center;
  gap: 0;
  height: 100%;
  min-height: 0;
  padding: 0 0 3px;
  border-radius: 3px 9px 9px 3px;
  background:
    linear-gradient(90deg, white var(--load), rgb(0 0 0 / 0.55) 0) bottom / 100% 3px no-repeat,
    linear-gradient(90deg, hsl(var(--from) var(--tone)), hsl(var(--to) var(--tone)));
  color: #0a1624;
  font-size: 0.63rem;
  font-weight: 700;
  line-height: 0.92;
  white-space: nowrap;
  cursor: grab;
  touch-action: none;
}

.flight.brief { font-size: 0.56rem; }
.flight.dimmed { --tone: 18% 52%; }
.flight:active { cursor: grabbing; }
.flight[aria-pressed="true"] { box-shadow: 0 0 0 2px var(--card), 0 0 0 4px white; }

/* A flight that's in a wave has a clip on the end that meets the wave's band. */
.pinned::after {
  content: "";
  position: absolute;
  inset: -1px auto -1px -5px;
  width: 4px;
  background: var(--wave);
}

.pinned.inbound::after { left: auto; right: -5px; }
.pinned.dimmed::after { background: #56748e; }
.pinned.inbound { border-radius: 3px; }

.beckoning[aria-pressed="false"] { box-shadow: 0 0 0 2px var(--primary); }

@media (prefers-reduced-motion: no-preference) {
  .beckoning[aria-pressed="false"] { animation: beckon 1.4s ease-out infinite; }
}

@keyframes beckon { to { box-shadow: 0 0 0 0.7rem transparent; } }
