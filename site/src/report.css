.report { width: min(680px, 100vw - 20px); max-width: none; }
p { margin: 0; }
h2 { margin: 4px 0; font-size: 1.9rem; }
#verdict { margin-bottom: 18px; color: var(--primary-text); font-size: 1.1rem; }

.lost { display: inline-flex; align-items: center; }
.lost span { height: 10px; forced-color-adjust: none; }
.lost b { min-width: 2.8em; text-align: end; }
.dropped { background: var(--dropped); }
.blocked { background: var(--blocked); }
