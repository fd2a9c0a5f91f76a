section { position: relative; overflow: hidden; }
.banners { position: absolute; inset: 10px 10px auto; display: grid; justify-items: center; gap: 6px; pointer-events: none; }
.banners :global(button) { pointer-events: auto; }

.layers { position: relative; overflow: hidden; }

.territory { fill: var(--tower); fill-opacity: 0.04; stroke: var(--tower); stroke-opacity: 0.25; stroke-width: 10; }
.usual-gaps { fill: #04080a; fill-opacity: 0.5; }
.holes { fill: url(#hole-hatch); stroke: var(--hole); stroke-opacity: 0.8; stroke-width: 14; }
.interference { fill: url(#interference-dots); stroke: var(--interference); stroke-opacity: 0.7; stroke-width: 10; }
.gained { fill: var(--gain); fill-opacity: 0.3; stroke: var(--gain); stroke-width: 16; }
.lost { fill: var(--loss); fill-opacity: 0.7; stroke: var(--loss); stroke-width: 16; }
.forecast :global(.phones) { opacity: 0.35; }

.notice { display: flex; flex-wrap: wrap; align-items: center; gap: 6px; margin: 0; padding: 4px 14px; border-radius: 99px; background: #060b0dd9; }
.notice i { margin-left: 6px; }
.key-gained { background: var(--gain); }
.key-lost { background: var(--loss); }

.village { fill: #c9d6d2; opacity: 0.75; font-size: 150px; font-style: italic; text-anchor: middle; }

.legend { display: flex; flex-wrap: wrap; gap: 2px 16px; margin: 0; padding: 7px 12px; list-style: none; font-size: 0.85rem; color: var(--muted-foreground); }
.legend li { display: flex; align-items: center; gap: 6px; margin-block: 0; }
.legend b { color: var(--foreground); font-variant-numeric: tabular-nums; }
i { width: 12px; height: 12px; border-radius: 3px; font-style: normal; font-weight: 700; line-height: 12px; }
.legend .key-call { width: 8px; height: 8px; border-radius: 50%; background: #6cc4ff; }
.key-dropped { color: var(--dropped); }
.key-blocked { color: var(--blocked); }
.key-usual { background: #04080a; outline: 1px solid var(--border); }
.key-hole { background: repeating-linear-gradient(-45deg, var(--hole) 0 1.5px, #2a0d12 0 4px); }
.key-interference { background: radial-gradient(var(--interference) 30%, #3b2a5c 36%) 0 0 / 4px 4px; }

/* On a phone, a banner would hide too much of the map. */
@media (width < 900px) {
  .banners { position: static; justify-items: stretch; }
}
