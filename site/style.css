@import "stet/look";
@palette { color: #3fb5a3; gray: cool }

:root { --radius: 10px; --font-size: 14px; --font-heading: Georgia, "Times New Roman", serif; }
html, body { height: 100%; overflow: hidden; background: #151a2c; }

canvas { position: fixed; inset: 0; width: 100%; height: 100%; max-width: none; touch-action: none; cursor: pointer; }
canvas.pile { cursor: n-resize; }
canvas.dig { cursor: s-resize; }

.glass { color: #f2f5fa; background: rgb(16 22 38 / 0.8); border-radius: 14px; box-shadow: 0 2px 14px rgb(0 0 0 / 0.25); }
.notice { position: fixed; top: 40%; left: 50%; translate: -50%; padding: 1rem 1.5rem; }

.toolbar { position: fixed; top: 12px; right: 12px; display: flex; align-items: center; gap: 4px; padding: 5px; white-space: nowrap; }
.toolbar button[aria-pressed="true"] { color: #0d2724; background: #a5e8dc; }
.toolbar .wordless span { display: none; }
.toolbar output { font-variant-numeric: tabular-nums; }

@media (max-width: 860px) {
  .toolbar { top: auto; right: 50%; bottom: 10px; translate: 50%; }
}

@media (max-width: 600px) {
  .toolbar { gap: 0; }
  .toolbar button { padding-inline: 10px; }
  .toolbar button span { display: none; }
}
