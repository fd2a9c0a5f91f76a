header { grid-column: 1 / -1; display: flex; flex-wrap: wrap; align-items: center; gap: 8px 20px; }
h1 { display: flex; align-items: center; gap: 10px; margin: 0 auto 0 0; font-size: 1.3rem; }
h1 :global(svg) { color: var(--primary-text); }

dl { display: flex; gap: 4px; margin: 0; }
dl div { min-width: 82px; }
dt { color: var(--muted-foreground); font-size: 0.8rem; line-height: 1.2; }
dd {
  margin: 0;
  font-size: 1.45rem;
  font-weight: 600;
  line-height: 1.15;
  font-variant-numeric: tabular-nums;
}
.dropped dd { color: var(--dropped); }
.blocked dd { color: var(--blocked); }
.extras { display: flex; }

@media (width < 900px) {
  h1 { font-size: 1.1rem; }
  header { column-gap: 6px; }
  dl { order: 1; width: 100%; justify-content: space-between; }
  dl div { min-width: 0; }
}

@media (width < 520px) {
  h1 { width: 100%; }
  .extras { margin-left: auto; }
}
