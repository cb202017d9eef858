.panel { gap: 0.75rem; padding: 1rem; outline: none; }
h2 { font-size: 1.15rem; }

.fields { display: grid; grid-template-columns: repeat(2, minmax(0, 1fr)); gap: 0.5rem; align-items: end; }
.three { grid-template-columns: repeat(3, minmax(0, 1fr)); }
.fields label { position: relative; gap: 0.15rem; }
.name { color: var(--muted-foreground); font-size: 0.78rem; font-weight: 400; }
.input input { min-width: 0; width: 100%; font-variant-numeric: tabular-nums; }
.input:has(:invalid, [aria-invalid]) { border-color: var(--bad); outline-color: var(--bad); }
.unit { color: var(--muted-foreground); font-size: 0.75rem; font-weight: 400; white-space: nowrap; }

.limits {
  display: none;
  position: absolute;
  inset: calc(100% + 4px) 0 auto;
  z-index: 1;
  padding: 0.3rem 0.5rem;
  border-radius: 6px;
  background: var(--bad);
  color: var(--on-camera);
  pointer-events: none;
}
label:has(:invalid, [aria-invalid]) .limits { display: block; }

/* It clears the verdict's bar on a narrow screen, and keeps to the form's column on a wide one. */
.refusal {
  position: fixed;
  bottom: 6rem;
  z-index: 2;
  display: flex;
  align-items: center;
  justify-content: space-between;
  width: min(23.5rem, 100vw - 2 * var(--gutter));
  padding: 0.4rem 0.4rem 0.4rem 1rem;
  border: 2px solid var(--bad);
  border-radius: 8px;
  background: var(--card);
  box-shadow: 0 4px 16px #0004;
}

@media (min-width: 1000px) {
  .refusal { bottom: 0.5rem; }
}

@media print {
  .refusal, .stretches:not(:has(.stretch)) { display: none; }
  .stretches { grid-template-columns: repeat(2, minmax(0, 1fr)); align-items: start; column-gap: 2rem; }
  .stretches header { grid-column: 1 / -1; }
  .stretch { break-inside: avoid; }
}

.camera, .stretch { display: grid; gap: 0.5rem; padding-top: 0.75rem; border-top: 1px solid var(--border); }
.title { display: flex; gap: 0.5rem; align-items: center; }
.title input { flex: 1; min-width: 0; font-weight: 600; }
