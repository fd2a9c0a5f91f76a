p { margin: 0; }
.lead { font-size: 1.1rem; line-height: 1.45; }
.story { min-height: 3em; }

fieldset { display: flex; flex-flow: row wrap; gap: 6px; margin: 6px 0 0; padding: 0; border: 0; }
fieldset button::before {
  content: "";
  width: 8px;
  height: 8px;
  border-radius: 50%;
  background: var(--tower);
  forced-color-adjust: none;
}
fieldset button[aria-pressed="true"] {
  border-color: var(--tower);
  background: color-mix(in srgb, var(--tower) 16%, transparent);
}
.primary { height: 42px; font-size: 1.05rem; }
