.petal {
  fill: var(--tower);
  stroke: var(--tower);
  stroke-width: 3;
  transition: scale 0.4s linear, fill-opacity 0.4s linear;
}
.petal { cursor: pointer; }
.petal:hover, .petal.selected { stroke: white; stroke-width: 5; }
.petal.broken { stroke: var(--hole); stroke-width: 6; animation: throb 1s infinite; }
.hub { fill: #081013; stroke: var(--tower); stroke-width: 24; }
.crowd-mark path {
  fill: var(--crowded);
  stroke: #081013;
  stroke-width: 26;
  stroke-linecap: round;
  stroke-linejoin: round;
  pointer-events: none;
}

.cordon {
  fill: #081013;
  fill-opacity: 0.55;
  stroke: white;
  stroke-width: 14;
  stroke-dasharray: 45 45;
}
.cordon.locked { stroke: var(--lockout); stroke-width: 40; }

text {
  fill: white;
  font-size: 175px;
  font-weight: 600;
  text-anchor: middle;
  paint-order: stroke;
  stroke: #081013;
  stroke-opacity: 0.8;
  stroke-width: 45;
  stroke-linejoin: round;
  pointer-events: none;
}
tspan { fill: var(--tower); }

@media (width < 600px) {
  text { font-size: 320px; }
  .crowd-mark path { scale: 1.8; }
}
