/* The log takes whatever height is left, and scrolls within it. */
ol {
  flex: 1 1 0;
  min-height: 70px;
  margin: 0;
  padding: 8px 0 0;
  overflow: auto;
  border-top: 1px solid var(--border);
  list-style: none;
  font-size: 0.9rem;
}
li { display: grid; grid-template-columns: 2.9em 1fr; gap: 10px; margin: 0; padding-block: 1px; }
time { color: var(--muted-foreground); font-variant-numeric: tabular-nums; text-align: end; }
