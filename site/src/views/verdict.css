.verdict { border-top: 5px solid var(--tone); outline: none; }
[data-tone="good"] { --tone: var(--good); }
[data-tone="close"] { --tone: var(--close); }
[data-tone="bad"] { --tone: var(--bad); }

h2 { font-size: clamp(1.6rem, 3.2vw, 2.3rem); line-height: 1.15; color: var(--tone); }
.reason { padding-top: 0.6rem; font-size: 1.05rem; max-width: 68ch; }

.budget {
  display: grid;
  grid-template-columns: auto 1fr auto;
  gap: 0.4rem 0.8rem;
  align-items: center;
  margin: 0;
}
.budget dt { color: var(--muted-foreground); font-size: 0.875rem; }
.budget dd { margin: 0; }
.amount { text-align: end; font-weight: 600; font-variant-numeric: tabular-nums; }

.track { display: flex; height: 1.5rem; border-radius: 5px; overflow: hidden; background: var(--muted); forced-color-adjust: none; }
.track span { transition: width 0.25s; }
.work {
  overflow: hidden;
  background: var(--camera);
  box-shadow: inset -1px 0 var(--card);
  color: var(--on-camera);
  font: 700 0.75rem/1.5rem var(--font-sans);
  text-align: center;
}
.power { background: var(--power); }
.shortfall { background: var(--missed-hatch); }

/* It's there even when it's empty, so that a screen reader hears it change, but takes no room. */
.drives { display: contents; }
.drives p { font-weight: 600; }

.asides { display: grid; gap: 0.35rem; margin: 0; padding: 0.9rem 0 0; border-top: 1px solid var(--border); list-style: none; }
.asides li { display: flex; gap: 0.5rem; margin: 0; }
.asides :global(svg) { flex: none; margin-top: 0.2em; color: var(--close); }

.verdict-bar {
  display: none;
  position: sticky;
  bottom: 0.6rem;
  padding: 0.6rem 1rem;
  border-radius: 8px;
  background: var(--tone);
  color: var(--on-camera);
  font-weight: 600;
  text-align: center;
  pointer-events: none;
}

@media screen and (max-width: 999px) {
  .verdict-bar { display: block; }
}

@media print {
  .remedies, .asides button { display: none; }
}

@media (max-width: 560px) {
  .budget { grid-template-columns: 1fr 5.5rem; gap: 0.15rem 0.6rem; }
  .budget dt { grid-column: 1 / -1; }
}
