section {
  container-type: inline-size;
  flex: 1;
  display: flex;
  flex-direction: column;
  gap: 5px;
  margin: 0;
  padding: 0;
}
h3 { margin: 4px 0 0; font-size: 1rem; }
p { margin: 0; margin-block: 2px; }

ul { display: grid; align-content: start; gap: 5px; margin: 0; padding: 0; list-style: none; }

/* Many rows scroll in the height that's left, so that the totals and the buttons stay in view. */
.long {
  flex: 1 1 0;
  min-height: 13em;
  max-height: max-content;
  overflow-y: auto;
  scroll-padding-block: 3.5em;
}

li, .total {
  display: grid;
  grid-template-columns: minmax(0, 1fr) auto;
  align-items: center;
  gap: 0 6px;
  margin: 0;
  padding: 3px 8px;
  border: 1px solid var(--border);
  border-radius: 8px;
}
.total { grid-template-columns: auto minmax(0, 1fr) auto; }
.total:hover { background: #ffffff08; }
.total:has(:checked) { border-color: var(--primary); }
label { cursor: pointer; }
.what { line-height: 1.3; }

li label, .tilt, form { display: flex; align-items: center; gap: 6px; margin: 0; }
li b { color: var(--tower); }
.tilt { gap: 4px; white-space: nowrap; }
.tilt small { margin: 0; }
.tilt select { flex: none; width: auto; padding-inline-start: 6px; }
form select { flex: 1; min-width: 0; }

.ground {
  grid-area: 1 / -2 / span 2;
  display: grid;
  font-size: 0.92em;
  line-height: 1.4;
  font-weight: 600;
  font-variant-numeric: tabular-nums;
  text-align: end;
}
.total .ground { grid-row: 1; }
.gain { color: var(--gain); }
.loss { color: var(--loss); }

.row { margin-top: 8px; }
#plan-heading, #plan-buttons { scroll-margin-block: 8px; }
#unserved { margin-block: 4px 0; }
.crowding { display: flex; align-items: center; gap: 6px; margin: 2px 0 0; color: var(--crowded); }

@container (width < 380px) {
  li .ground, .total .ground { grid-area: 2 / 1 / auto / -1; text-align: start; }
}

@media (pointer: fine) {
  select { min-height: 0; padding-block: 2px; }
}

/* The browser then draws its own arrow, inside the padding. */
@media (forced-colors: active) {
  .tilt select { padding-inline-end: 0; }
}

@media (width < 900px) {
  .long { flex: none; max-height: 36dvh; }
}
