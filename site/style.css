@import "stet/look";
@palette { color: #7cc4ff; gray: cool }

:root {
  --font-size: 14px;
  --spacing: 3.5px;
  --player: #f4f9ff;
  --rival: #ff5a52;
  --gold: #ffce6f;
  --background: light-dark(white, #0a1222);
  --card: light-dark(white, #0a1222);
  --popover: light-dark(white, #111c31);
  --muted: light-dark(white, #152138);
  --secondary: light-dark(white, #1a2842);
  --accent: light-dark(white, #1a2842);
  --border: light-dark(white, #1c2940);
  --night: #070d1b;
}

html, body { height: 100%; margin: 0; overflow: hidden; background: var(--night); }
main { position: fixed; inset: 0; display: grid; grid-template-columns: 1fr 340px; color: var(--foreground); }
.player { color: var(--player); }
.rival { color: var(--rival); }
/* Gold is for whatever should catch the eye. */
.spare, .awaited, .swapping, .gain, .fed, .packed, .festival { color: var(--gold); }

/* The map */

.map { position: relative; overflow: hidden; user-select: none; }
.map canvas { position: absolute; inset: 0; width: 100%; height: 100%; touch-action: none; }
/* This covers the empty canvas, so that the pointer can't draw routes on it. */
.no-gpu { position: absolute; inset: 0; display: grid; place-content: center; margin: 0; padding: 1rem; text-align: center; }

.labels { pointer-events: none; }
.labels > * { position: absolute; white-space: nowrap; }
.city { translate: -50% 2px; font-size: 11px; color: #a9bbd0; text-shadow: 0 0 3px #000, 0 1px 2px #000, 0 0 6px #000; }
.city.large { font-size: 13px; font-weight: 600; color: #e9f1fb; }
.city.festive { color: var(--gold); }
.crowded .city:not(.large) { display: none; }
.crowded .city.large { font-size: 10px; }
.feed { translate: -50% -50%; padding: 0 6px; border-radius: 9px; font-size: 11px; font-weight: 700; color: #1c1300; background: var(--gold); }
.sketch { display: grid; margin-top: -72px; padding: 5px 10px; border: 1px solid var(--gold); border-radius: 8px; font-size: 13px; background: #0a1222e8; }
.sketch.below { margin-top: 30px; }
.sketch span { color: var(--gold); }
.toasts { --toasts-inset: 12px auto auto 12px; font-size: 13px; }

.hint { position: absolute; top: 14px; right: 16px; width: 210px; margin: 0; font-size: 13px; text-align: right; color: #b9c8db; text-shadow: 0 0 4px #000; pointer-events: none; }
.hint b { color: var(--gold); }
.news { position: absolute; inset: auto 14px 10px; font-size: 12px; color: #b9c8db; text-shadow: 0 0 4px #000; pointer-events: none; }
.news p { margin: 0; opacity: 0.55; }
.news p:last-child { opacity: 1; }
.news time { margin-right: 4px; opacity: 0.6; }

/* The panel */

aside {
  display: flex;
  flex-direction: column;
  gap: 14px;
  padding: 16px 18px;
  overflow-y: auto;
  background: var(--background);
  border-left: 1px solid var(--border);
  font-variant-numeric: tabular-nums;
}
aside > * { flex: none; }
aside :is(p, dl, dd, h1, h2, h3) { margin: 0; }
aside header { display: flex; align-items: center; gap: 2px; }
h1 { flex: 1; font: 600 21px/1.2 Georgia, "Times New Roman", serif; }
h1 i { font-weight: 400; color: var(--gold); }

.clock { display: flex; align-items: center; justify-content: space-between; }
.clock .time { margin-right: 8px; font-size: 18px; }

.score dl { display: flex; justify-content: space-between; margin-bottom: 6px; }
.score dl .rival { text-align: right; }
.score dt { font-size: 12px; color: inherit; opacity: 0.8; }
.score dd { font-size: 30px; font-weight: 600; line-height: 1.1; }
.shares p { margin-top: 6px; font-size: 12px; color: var(--muted-foreground); }
.shares b { font-weight: 500; }

.bar { display: flex; height: 6px; overflow: hidden; border-radius: 3px; background: #26344d; }
.bar i { background: currentColor; }
.bar .home { background: none; }

.fleet { display: flex; flex-wrap: wrap; align-items: center; justify-content: space-between; gap: 4px; font-size: 12px; }
.fleet .planes { display: flex; flex-wrap: wrap; width: 100%; font-size: 15px; color: #5f7394; }
.fleet .planes svg { fill: currentColor; stroke-width: 0; }
/* Two commuters take the room of one jet, so a trade doesn't move the buttons below. */
.fleet .planes span { display: grid; place-content: center; width: 19px; height: 20px; }
.fleet .planes .commuter { width: 9.5px; font-size: 9px; }
.fleet p { width: 100%; }
.fleet label { font-size: 12px; }

/* The routes, and the cards that take their place */

aside > .overview:not([hidden]) { flex: 1 0 220px; display: flex; flex-direction: column; gap: 8px; min-height: 0; }
.routes { flex: 1; display: flex; flex-direction: column; min-height: 0; font-size: 12px; }
.routes [role=tabpanel] { flex: 1; display: flex; flex-direction: column; min-height: 0; margin: 0; padding: 4px 0 0; }
.routes [role=tabpanel] > * { max-height: 100%; }
.routes :is(th, td) { padding: 3px 4px; height: 28px; white-space: nowrap; font-size: 12px; }
.routes thead th + th { padding-left: 0; }
.routes .count { line-height: 1.1; }
.routes .link { min-height: 0; font-size: 12px; text-decoration: none; }

.details { display: grid; gap: 10px; padding-top: 12px; border-top: 1px solid var(--border); font-size: 13px; }
.details h2 { flex: 1; font-size: 17px; line-height: 28px; }
.details h3 { font-size: 12px; font-weight: 500; color: var(--muted-foreground); }
.details input, .overview input { width: 100%; }
.orders { display: grid; gap: 4px; }
.orders > div { display: grid; grid-template-columns: 70px 1fr 1fr; align-items: center; gap: 4px; }
.orders small { font-size: 12px; color: var(--muted-foreground); }
.order, .swap { display: flex; align-items: center; gap: 6px; font-size: 12px; white-space: nowrap; }
.order b, .swap b { font-weight: 400; }
.swap button { flex: none; width: 204px; padding-inline: 0; font-size: 12px; }
.figures { display: flex; justify-content: space-between; }
.figures div { display: flex; flex-direction: column-reverse; }
.figures dd { font-size: 20px; font-weight: 600; line-height: 1.2; }
.figures dt { font-size: 12px; color: var(--muted-foreground); }
.handshakes, .city-name { display: inline-flex; align-items: center; gap: 7px; }
[role=option]:has(.outlook) { display: grid; gap: 0; }
.outlook { padding-left: 17px; font-size: 12px; color: var(--gold); }
.dot { display: block; width: 10px; height: 10px; border-radius: 50%; background: #1b2740; }

.rows { margin: -4px 0 0; padding: 0; list-style: none; }
.rows li { display: flex; align-items: center; justify-content: space-between; min-height: 22px; }
.wants li { display: grid; grid-template-columns: 88px 1fr 72px auto; gap: 6px; }
.wants b { font-weight: 400; text-align: right; }

.cabin { margin: 0; }
.cabin figcaption { margin-top: 6px; font-size: 12px; color: var(--muted-foreground); }
.seats {
  display: grid;
  grid-auto-flow: column;
  grid-template-rows: 1fr 1fr;
  gap: 8px 4px;
  padding: 7px 22px 7px 44px;
  border: 1px solid #3a4c6c;
  border-radius: 52px 14px 14px 52px / 28px 28px 28px 28px;
  background: #0e182c;
}
.seats.short { width: 56%; box-sizing: border-box; }
.seats .dot { width: auto; height: 14px; border-radius: 3px 6px 6px 3px; }

/* Dialogs */

dialog h2 { font: 600 24px/1.2 Georgia, "Times New Roman", serif; outline: none; }
.help { width: min(620px, 100vw - 24px); max-width: none; }
.help li + li { margin-top: 6px; }
.help b { color: var(--gold); font-weight: 600; }
.help .shortcuts { font-size: 12px; }
.days { display: flex; justify-content: space-between; margin: 18px 0; padding: 0; list-style: none; }
.days li { display: grid; grid-template: 100px auto / 16px 16px; gap: 4px 2px; align-items: end; margin: 0; }
.days i { border-radius: 3px 3px 0 0; background: currentColor; }
.days small { grid-column: 1 / 3; white-space: nowrap; color: var(--muted-foreground); }

@media (max-width: 760px) and (orientation: portrait) {
  main { grid-template: minmax(0, 1fr) minmax(0, 1fr) / minmax(0, 1fr); }
  .hint { top: 6px; right: 10px; width: auto; left: 10px; font-size: 12px; text-align: center; }
  .news p:not(:last-child) { display: none; }
  .details { order: -1; padding: 0 0 12px; border-top: 0; border-bottom: 1px solid var(--border); }
  aside { border-left: 0; border-top: 1px solid var(--border); }
}
