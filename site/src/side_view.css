svg { width: 100%; max-height: 100%; }

.ray { stroke: var(--tower); stroke-opacity: 0.6; stroke-width: 9; }
.ray.middle { stroke: white; stroke-opacity: 0.9; stroke-width: 12; }
.ground { fill: #22393a; }
.skyline { fill: none; stroke: #5c8680; stroke-width: 10; }
.pole { stroke: #dfeae7; stroke-width: 22; }
circle { fill: var(--tower); }

.patch { fill: var(--tower); opacity: 0.4; shape-rendering: crispEdges; }
.patch.own { opacity: 1; }
.patch.hole { fill: var(--hole); opacity: 1; }
.patch.interference { fill: var(--interference); opacity: 1; }

text { fill: var(--muted-foreground); font-size: 100px; text-anchor: middle; }
.caption {
  text-anchor: end;
  paint-order: stroke;
  stroke: var(--card);
  stroke-width: 50;
  stroke-linejoin: round;
}

@media (width < 600px) {
  text { font-size: 145px; }
}
