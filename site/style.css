@import "stet/look";

@palette { color: #ffc857; gray: cool }

:root, .dark {
  color-scheme: dark;
  --font-size: 14px;
  --spacing: 3.5px;
  --background: #0a1624;
  --card: #101f31;
  --popover: #16283d;
  --muted: #192c43;
  --muted-foreground: #9db1c6;
  --border: #243a54;
  --primary: #ffc857;
  --primary-foreground: #1d1503;
  --earner: #6fe3b0;
  --feeder: #ffc857;
  --drain: #ff8585;
}

body { font-variant-numeric: tabular-nums; }

.game {
  display: grid;
  grid-template:
    "header header" auto
    "world desk" minmax(15rem, 1fr)
    "timetable desk" auto
    / minmax(0, 1fr) clamp(24rem, 27vw, 29rem);
  height: 100dvh;
}

.gain { color: var(--earner); }
.loss { color: var(--drain); }
