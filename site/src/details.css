section { display: flex; flex-direction: column; padding-inline: 12px; }

/* The contents take whatever height the window leaves, and scroll within it. */
.contents { flex: 1 1 0; min-height: 178px; margin: 0; padding-block: 6px; overflow: auto; }

ol { margin: 0; padding: 0; list-style: none; }
li { display: grid; grid-template-columns: 3.2em 1fr; gap: 12px; margin: 0; padding-block: 2px; }
time { color: var(--muted-foreground); font-variant-numeric: tabular-nums; text-align: end; }

@media (width < 900px) {
  .contents { flex: none; max-height: 60dvh; }
}
