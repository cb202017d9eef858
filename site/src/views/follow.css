.follow { display: grid; grid-template-columns: minmax(0, 1fr); gap: 0.7rem; padding-top: 1.1rem; border-top: 1px solid var(--border); }
h3 { margin: 0; font: 700 1.2rem/1.2 var(--font-heading); }
.row { align-items: center; }
.play { min-width: 5.8rem; }
.day { display: flex; flex: 1 1 12rem; gap: 0.6rem; align-items: center; margin-left: 0.4rem; }
.day b { min-width: 3.8rem; white-space: nowrap; }
.day input { flex: 1; min-width: 0; }

.today { font-weight: 600; }

/* It has room for its longest sentence, so that the board stays still. */
.caption { min-height: 1.5em; font-size: 1rem; }
@media (max-width: 1250px) { .caption { min-height: 3em; } }
@media (max-width: 560px) { .caption { min-height: 4.5em; } .today { min-height: 3em; } }

.night { display: grid; gap: 0.25rem; }
.ends { display: flex; justify-content: space-between; }
.strip { position: relative; height: 2rem; overflow: hidden; border-radius: 5px; background: var(--muted); forced-color-adjust: none; }
.strip button {
  container-type: inline-size;
  position: absolute;
  height: 100%;
  min-height: 0;
  padding: 0;
  overflow: hidden;
  border: 0;
  border-radius: 0;
  background: var(--camera);
  box-shadow: inset -1px 0 var(--card);
  color: var(--on-camera);
  font: 700 0.7rem/2rem var(--font-sans);
  text-align: center;
}
.strip [data-state="checking"] { background: color-mix(in srgb, var(--camera) 35%, var(--card)); color: var(--foreground); }
.strip [aria-pressed="true"] { box-shadow: inset 0 0 0 3px var(--power); }
@container (max-width: 22px) { .strip span { display: none; } }
