label { position: relative; gap: 0.15rem; }
.name { color: var(--muted-foreground); font-size: 0.78rem; font-weight: 400; }
.input input { min-width: 0; width: 100%; font-variant-numeric: tabular-nums; }
.input:has(:invalid, [aria-invalid]) { border-color: var(--bad); outline-color: var(--bad); }
.unit { color: var(--muted-foreground); font-size: 0.75rem; font-weight: 400; white-space: nowrap; }

.limits {
  display: none;
  position: absolute;
  inset: calc(100% + 4px) 0 auto;
  z-index: 1;
  padding: 0.3rem 0.5rem;
  border-radius: 6px;
  background: var(--bad);
  color: var(--on-camera);
  pointer-events: none;
}
label:has(:invalid, [aria-invalid]) .limits { display: block; }
