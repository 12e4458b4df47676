svg {
  position: absolute;
  top: 0;
  left: var(--names);
  width: calc(100% - var(--names));
  height: 100%;
  pointer-events: none;
}

path { fill: none; vector-effect: non-scaling-stroke; }
.transfer { stroke: var(--primary); stroke-opacity: var(--thread-opacity); }
.miss { stroke: var(--drain); stroke-width: 1.5; stroke-dasharray: 3 3; }

.has-pick path { stroke-opacity: calc(var(--thread-opacity) / 4); }
.has-pick .picked { stroke-opacity: 1; }

/* With eight planes there are hundreds of threads, so all but the picked wave's nearly vanish. */
.has-wave { z-index: 2; }
.has-wave path { stroke-opacity: calc(var(--thread-opacity) / 6); }
.has-wave .in-wave { stroke-opacity: 1; }
