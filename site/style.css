@import "stet/look";
@palette { color: #7cc4ff; gray: cool }

:root {
  --font-size: 14px;
  --spacing: 3.5px;
  --player: #f4f9ff;
  --rival: #ff5a52;
  --gold: #ffce6f;
  --line: #1c2940;
  --night: #070d1b;
}

html, body { height: 100%; margin: 0; overflow: hidden; background: var(--night); }
main { position: fixed; inset: 0; display: grid; grid-template-columns: 1fr 340px; color: var(--foreground); }
.player { color: var(--player); }
.rival { color: var(--rival); }
.spare { color: var(--gold); }

/* The map */

.map { position: relative; overflow: hidden; user-select: none; }
.map canvas { position: absolute; inset: 0; width: 100%; height: 100%; touch-action: none; }
.no-gpu { position: absolute; inset: 45% 1rem auto; text-align: center; }

.labels { pointer-events: none; }
.labels > * { position: absolute; white-space: nowrap; }
.city { translate: -50% 2px; font-size: 11px; color: #a9bbd0; text-shadow: 0 0 3px #000, 0 1px 2px #000, 0 0 6px #000; }
.city.large { font-size: 13px; font-weight: 600; color: #e9f1fb; }
.crowded .city:not(.large) { display: none; }
.crowded .city.large { font-size: 10px; }
.feed { translate: -50% -50%; padding: 0 6px; border-radius: 9px; font-size: 11px; font-weight: 700; color: #1c1300; background: var(--gold); }
.sketch { display: grid; margin-top: -72px; padding: 5px 10px; border: 1px solid var(--gold); border-radius: 8px; font-size: 13px; background: #0a1222e8; }
.sketch.below { margin-top: 30px; }
.sketch span { color: var(--gold); }
.toasts { --toasts-inset: auto auto 12px 12px; font-size: 13px; }

/* The panel */

aside {
  display: flex;
  flex-direction: column;
  gap: 14px;
  padding: 16px 18px;
  overflow-y: auto;
  background: #0a1222;
  border-left: 1px solid var(--line);
  font-variant-numeric: tabular-nums;
}
aside > * { flex: none; }
aside :is(p, dl, dd, h1, h2, h3) { margin: 0; }
aside header { display: flex; align-items: center; gap: 2px; }
h1 { flex: 1; font: 600 21px/1.2 Georgia, "Times New Roman", serif; }
h1 i { font-weight: 400; color: var(--gold); }

.clock { display: flex; align-items: center; justify-content: space-between; }
.clock .time { margin-right: 8px; font-size: 18px; }

.score dl { display: flex; justify-content: space-between; margin-bottom: 6px; }
.score dl .rival { text-align: right; }
.score dt { font-size: 12px; color: inherit; opacity: 0.8; }
.score dd { font-size: 30px; font-weight: 600; line-height: 1.1; }
.shares p { margin-top: 6px; font-size: 12px; color: var(--muted-foreground); }
.shares b { font-weight: 500; }

.bar { display: flex; height: 6px; overflow: hidden; border-radius: 3px; background: #26344d; }
.bar i { background: currentColor; }
.bar .home { background: none; }

.fleet { display: flex; flex-wrap: wrap; align-items: center; justify-content: space-between; gap: 4px; font-size: 12px; }
.fleet .planes { display: flex; flex-wrap: wrap; gap: 0 4px; width: 100%; font-size: 15px; color: #5f7394; }
.fleet .planes svg { fill: currentColor; stroke-width: 0; }
.fleet label { font-size: 12px; }

@media (max-width: 760px) and (orientation: portrait) {
  main { grid-template: minmax(0, 1fr) minmax(0, 1fr) / minmax(0, 1fr); }
  aside { border-left: 0; border-top: 1px solid var(--line); }
}
