.antennas { max-height: 100%; --row-background: var(--card); }
.antennas :global(td), .antennas :global(th) { height: auto; padding-block: 2px; }
button { color: var(--tower); }
.crowded { color: var(--crowded); font-weight: 700; }

.load {
  display: inline-grid;
  grid-template-columns: min(140px, 14vw) 4.5em;
  align-items: center;
  white-space: nowrap;
}
