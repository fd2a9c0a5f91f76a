.worksite { display: grid; grid-template-columns: 104px 1fr; gap: 14px; align-items: center; }
h2 {
  display: flex;
  flex-wrap: wrap;
  align-items: center;
  justify-content: space-between;
  gap: 4px;
  margin: 0 0 6px;
  font-size: 1.2rem;
}

.tag {
  display: flex;
  align-items: center;
  gap: 4px;
  padding: 2px 9px;
  border-radius: 99px;
  font-size: 0.8rem;
  color: var(--tower);
  background: color-mix(in srgb, var(--tower) 14%, transparent);
}
.tag.locked { color: #1a1200; background: var(--lockout); }

dl {
  display: grid;
  grid-template-columns: auto 1fr;
  gap: 1px 12px;
  align-items: center;
  margin: 0;
  font-variant-numeric: tabular-nums;
}
dt { color: var(--muted-foreground); font-weight: 400; }
dd { display: flex; align-items: center; justify-content: end; gap: 8px; margin: 0; }
.bar + span { width: 3.3em; text-align: end; white-space: nowrap; }

path { fill: none; stroke-linecap: round; stroke-linejoin: round; }
.hill { fill: #22393a; }
.lattice { stroke: #7f9499; stroke-width: 1.3; }
.panels { stroke: #dfeae7; stroke-width: 4; }
.waves { stroke: var(--tower); stroke-width: 2; }
.waves path { animation: throb 1.8s infinite; }
.waves path:nth-child(2) { animation-delay: 0.3s; }
.waves path:nth-child(3) { animation-delay: 0.6s; }
.climber { stroke: #ff8a3c; stroke-width: 2.2; }
.climber circle { fill: white; stroke: none; }
.spark { stroke: #fff3b0; stroke-width: 1.5; animation: throb 0.3s infinite; }
