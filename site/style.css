@import "stet/look";

@palette { color: #ffc857; gray: cool }

:root {
  --font-size: 14px;
  --spacing: 3.5px;
}

/* The page is always dark, so that contrails and city lights show. */
.dark {
  --secondary: #233a56;
  --accent: #2b4666;
  --background: #0a1624;
  --card: #101f31;
  --popover: #16283d;
  --muted: #192c43;
  --muted-foreground: #9db1c6;
  --border: #243a54;
  --primary: #ffc857;
  --primary-foreground: #1d1503;
  --earner: #6fe3b0;
  --feeder: #ffc857;
  --drain: #ff8585;
  --wave: #a8dcff;
}

body { font-variant-numeric: tabular-nums; }

.game {
  display: grid;
  grid-template:
    "header header" auto
    "world desk" minmax(15rem, 1fr)
    "timetable desk" auto
    / minmax(0, 1fr) clamp(24rem, 27vw, 29rem);
  height: 100dvh;
  min-height: min-content;
}

/* A small window scrolls through the parts, one under another. */
@media (width < 62rem), (height < 32rem) {
  html { scroll-padding-block: 6rem 1rem; }

  .game {
    grid-template: "header" auto "world" min(56vw + 4rem, 100dvh, 34rem) "timetable" auto "desk" auto / minmax(0, 1fr);
    height: auto;
  }
}

.gain { color: var(--earner); }
.loss { color: var(--drain); }

/* The keys can't scroll to a disabled choice, so this menu covers its button before it scrolls. */
.floating-panel.more-changes {
  --available-height: calc(100dvh - 10px) !important;
  max-height: var(--available-height) !important;
}

/* The parts that the desk's panels share. */

.panel {
  position: relative;
  display: grid;
  grid-template-columns: minmax(0, 1fr);
  align-content: start;
  gap: 1.1rem;
  margin: 0;
  padding: 1rem;
  overflow-y: auto;
}

.panel section { display: grid; grid-template-columns: minmax(0, 1fr); gap: 0.5rem; }
.panel :is(h2, h3, p) { margin: 0; }
.panel h2 { font-size: 1.2rem; }
.panel h3 { font-size: 0.92rem; }
.panel :is(hgroup p, p.muted) { font-size: 0.85rem; }

/* Picking a city scrolls to just its first offers, since all of them may be taller than the panel. */
.new-trips { position: relative; }
#best-trips { position: absolute; height: min(100%, 14rem); }

.origin { display: flex; align-items: center; gap: 0.6rem; white-space: nowrap; }
.origin select { flex: 1; min-width: 0; }
.rows .in-waves { color: var(--wave); }
.too-dear { border-style: dashed; color: var(--muted-foreground); }

.city-name { white-space: nowrap; }
.city-name::before {
  content: "";
  display: inline-block;
  width: 0.62em;
  height: 0.62em;
  margin-right: 0.4em;
  border-radius: 50%;
  background: hsl(var(--hue) 85% 68%);
}

.rows, .bars { display: grid; gap: 0.3rem; margin: 0; padding: 0; list-style: none; outline: none; }

.rows li {
  display: flex;
  align-items: center;
  gap: 0.5rem;
  margin: 0;
  padding: 0.45rem 0.7rem;
  border-radius: 0.5rem;
  background: var(--card);
}

.rows li > div:first-child { display: grid; flex: 1; line-height: 1.35; }
:is(.rows, .bars) small { color: var(--muted-foreground); }

.bars li {
  display: grid;
  grid-template-columns: 6.5rem 1fr 4.5rem;
  align-items: center;
  gap: 0.5rem;
  margin: 0;
  font-size: 0.9rem;
}

.bars small { text-align: right; }

.bar {
  height: 0.5rem;
  border-radius: 0.25rem;
  background: linear-gradient(90deg, var(--primary) var(--filled, 100%), var(--border) 0);
}

.panel .segmented button { flex: 1; }
.panel .segmented { width: 100%; background: var(--card); }

/* On a dark page, it's the lit half that reads as chosen. */
.panel .segmented [aria-pressed="true"] {
  background: var(--primary);
  color: var(--primary-foreground);
  font-weight: 600;
}

/* Each column is as wide as its figures need, so that all five fit a phone. */
.report { margin: 0 -0.3rem; padding: 0; }
.report :is(table, tr, th, td) { background: var(--background); }
.report .link { white-space: pre; text-align: start; line-height: 1.2; color: var(--foreground); font-weight: 600; }
.report table { table-layout: auto; min-width: 0; font-size: 0.88rem; }
.report :is(th, td) { height: 2rem; padding: 0 0.3rem; }
.report td { height: 2.4rem; padding-block: 0.2rem; line-height: 1.2; }
.report th, .report th button { font-size: 0.76rem; }
.report th button { margin-inline: 0; padding-inline: 0; }
.verdict { display: block; font-weight: 600; }
.adds { display: block; font-size: 0.76rem; white-space: normal; color: var(--muted-foreground); }
.adds span { white-space: nowrap; }
.is-earner { color: var(--earner); }
.is-feeder { color: var(--feeder); }
.is-drain { color: var(--drain); }
