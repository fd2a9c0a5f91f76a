ul {
  display: flex;
  flex-wrap: wrap;
  gap: 2px 16px;
  margin: 0;
  padding: 7px 12px;
  list-style: none;
  font-size: 0.85rem;
  color: var(--muted-foreground);
}
li { display: flex; align-items: center; gap: 6px; margin-block: 0; }
b { color: var(--foreground); font-variant-numeric: tabular-nums; }
i {
  width: 12px;
  height: 12px;
  border-radius: 3px;
  font-style: normal;
  font-weight: 700;
  line-height: 12px;
  forced-color-adjust: none;
}
.key-call { width: 8px; height: 8px; border-radius: 50%; background: #6cc4ff; }
.key-dropped { color: var(--dropped); }
.key-blocked { color: var(--blocked); }
.key-usual { background: #04080a; outline: 1px solid var(--border); }
.key-hole { background: repeating-linear-gradient(-45deg, var(--hole) 0 1.5px, #2a0d12 0 4px); }
.key-interference {
  background: radial-gradient(var(--interference) 30%, #3b2a5c 36%) 0 0 / 4px 4px;
}
.key-gained { background: var(--gain); }
.key-lost { background: var(--loss); }
.key-crowded::before {
  content: "";
  display: block;
  height: 100%;
  background: var(--crowded);
  clip-path: polygon(50% 0, 100% 100%, 0 100%);
}

/* The map keeps its colors in any theme, so each key does too, on a patch that's as dark. */
@media (forced-colors: active) {
  i { box-shadow: 0 0 0 2px #081013; }
  .key-dropped, .key-blocked, .key-crowded { background: #081013; }
  .key-usual { outline-color: #c9d6d2; }
}

@media (width < 900px) {
  ul { font-size: 0.75rem; column-gap: 12px; }
  .end { margin-inline-start: 0; }
}
