.phones { will-change: transform; pointer-events: none; }
path, circle { fill: none; stroke-linecap: round; }

.idle { stroke: #dfeae7; stroke-opacity: 0.5; stroke-width: 36; }
.cut-off { stroke: var(--hole); stroke-width: 46; }
.links { stroke: var(--tower); stroke-opacity: 0.24; stroke-width: 9; }
.glow { stroke: var(--tower); stroke-opacity: 0.16; stroke-width: 140; }
.callers { stroke: var(--tower); stroke-width: 66; }

.mark { stroke-width: 24; }
.mark circle { stroke-width: 14; }
.moved { stroke: white; }
.blocked { stroke: var(--blocked); }
.dropped { stroke: var(--dropped); }
