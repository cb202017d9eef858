.board {
  --chip-width: 2.1rem;
  --chip-height: 2.6rem;
  container-type: inline-size;
  overflow: hidden;
  border: 1px solid var(--border);
  border-radius: 8px;
  /* Every other column is shaded. */
  background: linear-gradient(90deg, var(--sand) 50%, transparent 0) 0 0 / 40% 100%;
}

.states { display: grid; grid-template-columns: repeat(5, 1fr); gap: 0; margin: 0; }
.states div { padding: 0.5rem 0; text-align: center; }
.states dt { color: var(--muted-foreground); font-size: clamp(0.7rem, 2cqw, 0.85rem); font-weight: 400; }
.states dd { margin: 0; font-size: 1.2rem; font-weight: 700; line-height: 1.2; }

/* A lane lays its cards out in the first column, and each is then moved over to its own. */
.lanes ul {
  display: grid;
  grid-template-columns: repeat(auto-fill, var(--chip-width));
  gap: 3px;
  justify-content: center;
  margin: 0;
  padding: 0.45rem calc(80cqw + 2px) 0.45rem 2px;
  border-top: 1px solid var(--border);
  list-style: none;
}

.chip {
  display: grid;
  place-content: center;
  justify-items: center;
  gap: 3px;
  height: var(--chip-height);
  margin: 0;
  border-radius: 4px;
  clip-path: polygon(0 0, 74% 0, 100% 20%, 100% 100%, 0 100%);
  background: var(--camera);
  color: var(--on-camera);
  font: 700 0.72rem/1 var(--font-sans);
  translate: calc(var(--column) * 20cqw);
  transition: translate 0.45s ease-in-out, background-color 0.45s, color 0.45s;
  forced-color-adjust: none;
}
.chip[data-state="ready"] { background: color-mix(in srgb, var(--camera) 22%, var(--card)); color: var(--foreground); }

.pips { display: flex; gap: 1px; height: 7px; }
.pip { display: inline-block; width: 7px; height: 7px; border: 1px solid; border-radius: 50%; }
.pip.made { background: linear-gradient(90deg, currentColor 50%, transparent 0); }
.pip.checked { background: currentColor; }

.key { display: flex; flex-wrap: wrap; gap: 0.1rem 0.8rem; }
.key .pip { width: 9px; height: 9px; margin-right: 0.3rem; forced-color-adjust: none; }

.card-list ul { columns: 24rem; margin: 0; padding: 0; font-size: 0.82rem; list-style: none; }
.card-list li { margin: 0 0 0.2rem; break-inside: avoid; }

.packed { --chip-width: 0.7rem; --chip-height: 0.9rem; }
.packed .chip { border-radius: 2px; }
.packed .chip span, .packed + .key { display: none; }

@media (max-width: 560px) {
  .board:not(.packed) { --chip-width: 1.7rem; --chip-height: 2rem; }
  .chip { font-size: 0.62rem; }
  .chip .pip { width: 6px; height: 6px; }
}
