.totals { display: grid; grid-template-columns: repeat(auto-fit, minmax(15rem, 1fr)); gap: 0.75rem; margin: 0; }
.totals div { padding: 0.8rem 1rem; border-radius: 8px; background: var(--sand); }
.totals dt { color: var(--muted-foreground); font-size: 0.875rem; font-weight: 400; }
.totals dd { margin: 0; }
.count { font: 700 1.75rem/1.3 var(--font-heading); }

.packing :global(th:last-child) { white-space: normal; }
.item { display: inline-flex; gap: 0.6rem; align-items: center; overflow-wrap: anywhere; }
.item :global(svg) { flex: none; width: 1.25rem; height: 1.25rem; }
.needed b { display: inline-block; min-width: 1.6em; font-size: 1rem; }
.needed .badge { margin-inline-end: 0.6rem; }
