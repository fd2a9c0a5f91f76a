svg { width: 100%; min-width: 620px; max-height: 100%; }

text { fill: var(--muted-foreground); font-size: 11px; }
.title { fill: var(--foreground); font-size: 12px; }
.count { text-anchor: end; }
.time { text-anchor: middle; }
.rule { stroke: var(--border); }

.calls { fill: var(--tower); fill-opacity: 0.7; }
.dropped { fill: var(--dropped); }
.blocked { fill: var(--blocked); }
.aloft { fill: var(--lockout); fill-opacity: 0.1; }
.crew { fill: var(--lockout); }
.failure { stroke: var(--hole); stroke-dasharray: 3 3; }
