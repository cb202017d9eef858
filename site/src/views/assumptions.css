.assumptions { padding: 0.5rem clamp(0.9rem, 2vw, 1.5rem); break-inside: avoid; }
h2 { font-size: 1.15rem; }
ul { columns: 20rem; gap: 2.5rem; margin: 0.5rem 0 0; padding-left: 1.1rem; color: var(--muted-foreground); font-size: 0.85rem; }
li { margin: 0 0 0.35rem; break-inside: avoid; }
