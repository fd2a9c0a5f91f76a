ul {
  display: grid;
  gap: 8px;
  margin: 4px 0 8px;
  padding: 0;
  list-style: none;
  color: var(--muted-foreground);
}
li { margin: 0; }
b { color: var(--foreground); font-weight: 600; }
