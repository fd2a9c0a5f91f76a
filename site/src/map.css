.layers { position: relative; }

.territory { fill: var(--tower); fill-opacity: 0.05; stroke: var(--tower); stroke-opacity: 0.3; stroke-width: 10; }
.holes { fill: url(#hole-hatch); stroke: var(--hole); stroke-opacity: 0.7; stroke-width: 12; }
.interference { fill: url(#interference-dots); stroke: var(--interference); stroke-opacity: 0.7; stroke-width: 10; }

.village { fill: #c9d6d2; opacity: 0.75; font-size: 150px; font-style: italic; text-anchor: middle; }
