@import "stet/look";
@palette { color: #7cc4ff; gray: cool }

:root {
  --font-size: 14px;
  --spacing: 3.5px;
  --player: #f4f9ff;
  --rival: #ff5a52;
  --night: #070d1b;
}

html, body { height: 100%; margin: 0; overflow: hidden; background: var(--night); }
main { position: fixed; inset: 0; display: grid; }

/* The map */

.map { position: relative; overflow: hidden; user-select: none; }
.map canvas { position: absolute; inset: 0; width: 100%; height: 100%; touch-action: none; }
.no-gpu { position: absolute; inset: 45% 1rem auto; text-align: center; }

.city {
  position: absolute;
  translate: -50% 2px;
  font-size: 11px;
  white-space: nowrap;
  color: #a9bbd0;
  text-shadow: 0 0 3px #000, 0 1px 2px #000, 0 0 6px #000;
  pointer-events: none;
}
.city.large { font-size: 13px; font-weight: 600; color: #e9f1fb; }
