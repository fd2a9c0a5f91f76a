ol { display: grid; gap: 2px; margin: 0; padding: 0; list-style: none; }
li {
  display: grid;
  grid-template-columns: 24px 1fr;
  gap: 5px 10px;
  align-items: center;
  margin: 0;
  padding: 7px 10px;
  border-radius: 8px;
}
li.current { background: color-mix(in srgb, var(--primary) 11%, transparent); }
h3 { margin: 0; font-size: 1rem; color: var(--muted-foreground); }
.current h3 { color: var(--foreground); }
.buttons { grid-column: 2; display: flex; flex-wrap: wrap; gap: 6px; }

.bullet {
  display: grid;
  place-items: center;
  width: 22px;
  height: 22px;
  border: 1px solid var(--input);
  border-radius: 50%;
  font-size: 0.8rem;
}
.done .bullet, .current .bullet { border-color: var(--primary); color: var(--primary-text); }

.advice { min-height: 3em; margin: 0; padding-left: 12px; border-left: 3px solid var(--primary); }
