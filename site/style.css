@import "stet/look";
@palette { color: #3fb5a3; gray: cool }

:root { --radius: 10px; --font-size: 14px; --font-heading: Georgia, "Times New Roman", serif; }
html, body { height: 100%; overflow: hidden; background: #151a2c; }

/* A finger may scroll, but never enlarge the page. The picture takes every gesture, so there'd be no way back. */
*, ::backdrop { touch-action: pan-x pan-y; }

canvas { position: fixed; inset: 0; width: 100%; height: 100%; max-width: none; touch-action: none; cursor: pointer; }
canvas.pile { cursor: n-resize; }
canvas.dig { cursor: s-resize; }

.glass { color: #f2f5fa; background: rgb(16 22 38 / 0.8); border-radius: 14px; box-shadow: 0 2px 14px rgb(0 0 0 / 0.25); }
.notice { position: fixed; top: 40%; left: 50%; translate: -50%; padding: 1rem 1.5rem; }

/* It lies over any name that the view brings to it. */
.toolbar { position: fixed; z-index: 1; top: 12px; right: 12px; display: flex; align-items: center; gap: 4px; padding: 5px; white-space: nowrap; }
.toolbar button[aria-pressed="true"] { color: #0d2724; background: #a5e8dc; }
.toolbar .wordless span { display: none; }
.toolbar .delay { position: relative; }
.toolbar output { position: absolute; top: calc(100% + 1px); left: 50%; translate: -50%; font-variant-numeric: tabular-nums; }

.masthead { position: fixed; top: 12px; left: 12px; padding: 8px 14px 9px; pointer-events: none; }
.masthead h1 { margin: 0; font-size: 20px; font-weight: 500; line-height: 1.3; letter-spacing: 0.01em; }
.masthead p { margin: 0; font-size: 13px; line-height: 1.35; }
.masthead .tally { color: #b9c6d8; }

/* Only its × takes a tap, so the news keeps none from a name. */
.toasts { pointer-events: none; }
.toast button { pointer-events: auto; }
.toast { width: fit-content; min-height: 0; padding: 2px 4px 2px 14px; border: 0; border-radius: 14px; font-size: 13px; color: #a5e8dc; background: rgb(16 22 38 / 0.8); }

/* Each of a father's jobs has one color, in his tag and in his card. */
.stocking, .carry_air { --job: #cfe4ff; }
.feeding, .feed, .eat_worm { --job: #b5d86a; }
.defending, .defend { --job: #ff8f70; }
.lacking, .hide { --job: #ffb347; }
.ripeness, .court, .flood { --job: #ffa9c0; }

/* Danger is white on red, in his tag, his card and the news. No job has either color. */
.tag.in-danger small, .father-card header .in-danger, .toast[data-kind="warning"] { color: #fff; background: #d0102f; }
.tag.in-danger small, .father-card .in-danger { padding: 0 4px; border-radius: 6px; }
.toast[data-kind="warning"] button { color: inherit; }

.tags { position: fixed; inset: 0; pointer-events: none; }
.tags .tag { position: fixed; translate: -50%; display: grid; grid-template-columns: minmax(0, 1fr); gap: 0; width: max-content; padding: 3px 4px; border-radius: 10px; text-align: center; line-height: 1.25; white-space: nowrap; color: #f2f5fa; pointer-events: auto; touch-action: none; }
.tag strong { font: 500 16px/1.25 var(--font-heading); }
.tag small { overflow: hidden; text-overflow: ellipsis; font-size: 12px; color: var(--job, #97a3bb); }
.tags .tag:hover, .tags .tag[aria-pressed="true"] { background: rgb(165 232 220 / 0.18); }

/* The tide table and the card share this box, so that neither can hide the other. The tools work through all of it but the card. */
.panels { position: fixed; inset: 74px 12px 12px; display: grid; grid-template: minmax(0, 1fr) / auto minmax(0, 372px); place-items: start stretch; justify-content: end; gap: 8px; font-variant-numeric: tabular-nums; pointer-events: none; }

/* It's short enough to end above a door that's piled as high as mud can go. */
.tide-table { width: 316px; padding: 6px 10px; }
.tide-table div { border: 0; border-radius: 0; background: none; box-shadow: none; }
.tide-table table { font-size: 12px; line-height: 17px; }
.tide-table :is(tr, th, td) { height: auto; padding: 0; border: 0; font-size: inherit; color: inherit; background: none; box-shadow: none; }
.tide-table th, .tide-table p { color: #b9c6d8; }
.tide-table :is(th, td):not(:first-child) { width: 37px; padding-left: 4px; }
.tide-table th:not(:first-child) { padding-left: 7px; font-size: 11px; }
.tide-table strong { color: #ffb347; }
.tide-table .unexpected::before { content: "▲" / "longer than he expects: "; margin-right: 2px; font-size: 9px; line-height: 1; }
.tide-table p { margin: 0; font-size: 11px; line-height: 16px; }

/* The card ends just above the doors, so its button shares the heading's row. It's in reach there without scrolling. */
.father-card { grid-column: 2; max-height: 100%; overflow: auto; padding: 6px 8px 10px 14px; font-size: 13px; pointer-events: auto; }
.father-card header { display: flex; align-items: center; gap: 6px; }
.father-card header div { margin-right: auto; line-height: 1.25; }
.father-card h2 { margin: 0; font: 500 20px/1.2 var(--font-heading); }
.father-card header span { color: #a5e8dc; }
.father-card .toss { min-height: 44px; padding-inline: 10px; font-size: inherit; }
.father-card .toss svg { color: #ff8fb4; }
.father-card dl { display: grid; grid-template-columns: auto 1fr; gap: 4px 12px; margin: 4px 6px 0 0; }
.father-card dt { margin: 0; font-size: inherit; color: #b9c6d8; }
.father-card dd { margin: 0; }
.bar { display: flex; height: 4px; margin-top: 1px; overflow: hidden; border-radius: 2px; background: rgb(255 255 255 / 0.14); }
.bar span { background: var(--job); }

/* In a short window, the card draws up above the doors so as not to hide his worm. */
.panels:has(.has-worm) { bottom: 51.4%; }

dialog.help { width: 38rem; background: #171e32; }
dialog.help p { color: inherit; }
dialog.help h2 { font: 500 24px/1.3 var(--font-heading); outline: none; }

/* With no room beside the title, the tide table goes under it. */
@media (max-width: 1020px) {
  .panels { top: 82px; justify-content: space-between; }
  .tide-table { margin-top: 16px; }
}

/* A tag that's too long wraps where there's room below it, and elsewhere is cut short. */
@media (min-height: 640px) and (orientation: portrait) {
  .tags .tag { white-space: normal; }
}

@media (max-height: 480px) {
  .tags .tag { padding: 0 2px; }
  .tag strong { font-size: 13px; line-height: 1.1; }
  .tag small { font-size: 11px; line-height: 1.2; }
}

@media (max-width: 760px) and (orientation: portrait) {
  .toolbar { top: auto; right: 50%; bottom: 10px; translate: 50%; }
  .toolbar output { top: auto; bottom: calc(100% + 1px); }
  .panels { inset: 98px 12px 78px; display: flex; flex-direction: column; justify-content: start; }
  .panels:has(.tide-table) { bottom: 78px; }
  .tide-table { flex: none; max-width: 100%; margin: 0; }
  .father-card { align-self: end; width: 372px; max-width: 100%; background: rgb(16 22 38 / 0.95); }
}

@media (max-width: 920px) {
  .toolbar { gap: 0; }
  .toolbar button { flex-direction: column; gap: 1px; height: auto; min-width: 34px; padding: 4px 6px; font-size: 10px; }
  .toolbar button svg { width: 16px; height: 16px; }
}

/* Small phones have no room for the last of the labels, and the smallest have none for the usual padding. */
@media (max-width: 380px), (max-width: 660px) and (orientation: landscape) {
  .toolbar .table-toggle span, .father-card .toss svg { display: none; }
  .father-card .toss { flex: none; width: 72px; padding: 0 6px; line-height: 1.2; white-space: normal; }
}

@media (max-width: 350px), (max-width: 620px) and (orientation: landscape) {
  .toolbar button { min-width: 29px; padding: 4px 3px; }
  .masthead { padding-inline: 9px; }
  .masthead p { font-size: 12px; }
  .panels { top: 94px; }
  .tide-table { margin: 0; padding-inline: 6px; }
}

/* Where the news and the hint lie. Both want the place under the title, and nothing above moves or hides either. */

/* The news has it, unless the table is there, or else a card. Then it moves down to the names. */
.toasts { --toasts-inset: 96px auto auto 12px; }
@media (max-width: 1020px) {
  main:has(.tide-table) .toasts { --toasts-inset: auto 12px 66px auto; }
}
@media (max-width: 760px) and (orientation: portrait) {
  main:has(.father-card):not(:has(.tide-table)) .toasts { --toasts-inset: auto auto 66px 12px; }
}

/* The hint lies under the burrows. With no room there it moves up, and hides for the table, and on an upright phone for the news. */
.hint { position: fixed; bottom: 6px; left: 50%; translate: -50%; width: max-content; max-width: calc(100% - 24px); margin: 0; font-size: 13px; text-align: center; color: #d5deee; pointer-events: none; }
@media (max-height: 760px), (max-width: 760px) and (orientation: portrait) {
  .hint { top: 98px; bottom: auto; padding: 6px 12px; border-radius: 14px; background: rgb(16 22 38 / 0.8); }
  main:has(.tide-table) .hint { display: none; }
}
@media (max-width: 760px) and (orientation: portrait) {
  main:has(.toast) .hint { display: none; }
}
