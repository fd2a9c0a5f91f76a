section { display: flex; flex-direction: column; padding-inline: 12px; }

/* The contents take whatever height the window leaves, and scroll within it. */
.contents { flex: 1 1 0; min-height: 178px; margin: 0; padding-block: 6px; overflow: auto; }

@media (width < 900px) {
  .contents { flex: none; max-height: 60dvh; }
}
