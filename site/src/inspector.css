.inspector {
  display: grid;
  grid-template-columns: 190px minmax(0, 1fr);
  gap: 8px 16px;
  align-items: center;
  height: 100%;
}
.controls { display: grid; gap: 2px; font-variant-numeric: tabular-nums; }
select, input { width: 100%; margin: 0; }
select { margin-bottom: 4px; }
p { margin: 0; }

@media (width < 600px) {
  .inspector { grid-template-columns: minmax(0, 1fr); }
}
