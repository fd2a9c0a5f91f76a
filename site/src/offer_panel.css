section, ul { display: grid; gap: 5px; margin: 0; padding: 0; list-style: none; }
h3 { margin: 4px 0 0; font-size: 1rem; }
li, p { margin: 0; }
p { margin-block: 2px 6px; }

label {
  display: flex;
  align-items: center;
  gap: 10px;
  padding: 5px 10px;
  border: 1px solid var(--border);
  border-radius: 8px;
  cursor: pointer;
}
label:hover { background: #ffffff08; }
.total:has(:checked) { border-color: var(--primary); }
.what { flex: 1; display: grid; line-height: 1.3; }
li b { color: var(--tower); }

.ground {
  display: grid;
  line-height: 1.3;
  font-weight: 600;
  font-variant-numeric: tabular-nums;
  text-align: end;
}
.gain { color: var(--gain); }
.loss { color: var(--loss); }

#unserved { margin-block: 4px 0; }
.crowding { display: flex; align-items: center; gap: 6px; margin: 2px 0 0; color: var(--crowded); }
