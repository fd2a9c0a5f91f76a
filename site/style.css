@import "stet/look";

@palette { color: #35c2b0; gray: cool }

:root {
  --font-size: 14px;
  --hole: #ff5d6c;
  --interference: #c79bff;
  --dropped: #ff6b78;
  --blocked: #ff9ecf;
  --gain: #4be39a;
  --loss: #ff8a4d;
  --crowded: #ffe14d;
  --lockout: #ffb020;
  --background: light-dark(white, #0a1013);
  --card: light-dark(white, #111a1e);
  --popover: light-dark(white, #152025);
  --border: #223036;
}

/* The map's column is as wide as the window's height allows, so that the panel below it shows. */
.console {
  display: grid;
  grid-template-columns: minmax(0, max(820px, (100dvh - 340px) * 16 / 9)) clamp(340px, 33vw, 420px);
  grid-template-rows: auto auto minmax(220px, 1fr);
  justify-content: center;
  gap: 12px;
  min-height: 100dvh;
  padding: 10px 14px 12px;
}

.panel {
  min-width: 0;
  background: var(--card);
  border: 1px solid var(--border);
  border-radius: 10px;
}
.bar {
  flex: 1;
  height: 6px;
  overflow: hidden;
  border-radius: 3px;
  background: var(--border);
  forced-color-adjust: none;
}
.bar span { display: block; height: 100%; background: var(--tower); }

.job {
  grid-area: 2 / 2 / span 2;
  display: flex;
  flex-direction: column;
  gap: 12px;
  padding: 14px;
  outline: none;
}

@media (width < 900px) {
  .job { grid-area: auto; }
  .console { grid-template: none / minmax(0, 1fr); align-content: start; padding-inline: 8px; }
}

@keyframes throb { 50% { opacity: 0.35; } }

.tower-millbrook { --tower: #ffd666; }
.tower-raven_crag { --tower: #6cc4ff; }
.tower-beacon_hill { --tower: #7ee8a8; }
.tower-eastfield { --tower: #8fa4ff; }
.tower-quarry { --tower: #ffa566; }
.tower-larch_wood { --tower: #c2e86b; }
.tower-westmere { --tower: #5fe6e0; }

/* The map's layers are composited apart, so that moving phones don't repaint the hills. */
.layer { position: absolute; inset: 0; width: 100%; height: 100%; fill-rule: evenodd; }

@media (prefers-reduced-motion: reduce) {
  * { animation: none !important; transition: none !important; }
}

/* On a phone the map stays at the top, so a control that takes the focus stops short of it. In the
   narrowest windows its legend grows as fast as the map shrinks. */
@media (width < 600px) and (height > 600px) {
  :root { scroll-padding-top: max(56.25vw + 110px, 280px); }
}
