.land { display: block; max-width: 100%; height: auto; fill-rule: evenodd; }

.lake { fill: #0d2740; }
.shaded { fill: #02080b; opacity: 0.42; }
.lit { fill: #cfeee4; opacity: 0.17; }
.road {
  fill: none;
  stroke: #c9d6d2;
  stroke-opacity: 0.26;
  stroke-width: 30;
  stroke-linecap: round;
}
.road.ferry { stroke-width: 16; stroke-dasharray: 60 70; }
.houses { fill: #c9d6d2; opacity: 0.2; }
