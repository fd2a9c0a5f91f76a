section { position: relative; overflow: hidden; }
.banners {
  position: absolute;
  inset: 10px 10px auto;
  display: grid;
  justify-items: center;
  gap: 6px;
  pointer-events: none;
}
.banners :global(button) { pointer-events: auto; }

.layers { position: relative; overflow: hidden; }

.territory {
  fill: var(--tower);
  fill-opacity: 0.04;
  stroke: var(--tower);
  stroke-opacity: 0.25;
  stroke-width: 10;
}
.usual-gaps { fill: #04080a; fill-opacity: 0.5; }
.holes { fill: url(#hole-hatch); stroke: var(--hole); stroke-opacity: 0.8; stroke-width: 14; }
.interference {
  fill: url(#interference-dots);
  stroke: var(--interference);
  stroke-opacity: 0.7;
  stroke-width: 10;
}
.gained { fill: var(--gain); fill-opacity: 0.3; stroke: var(--gain); stroke-width: 16; }
.lost { fill: var(--loss); fill-opacity: 0.7; stroke: var(--loss); stroke-width: 16; }
.forecast :global(.phones) { opacity: 0.35; }

.notice {
  margin: 0;
  padding: 4px 14px;
  border-radius: 99px;
  background: #060b0dd9;
  text-align: center;
}

.sightline {
  fill: none;
  stroke: white;
  stroke-opacity: 0.45;
  stroke-width: 14;
  stroke-dasharray: 14 50;
  stroke-linecap: round;
}
.village {
  fill: #c9d6d2;
  opacity: 0.75;
  font-size: 150px;
  font-style: italic;
  text-anchor: middle;
}

/* In one column, the map stays in view above the controls, and a banner would hide too much of it. */
@media (width < 600px) and (height > 600px) {
  section { position: sticky; top: 0; z-index: 2; }
}

@media (width < 600px) {
  .village, .notice { display: none; }
  .banners { position: static; justify-items: stretch; }
}
