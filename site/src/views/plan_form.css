.panel { gap: 0.75rem; padding: 1rem; outline: none; }
h2 { font-size: 1.15rem; }

.fields { display: grid; grid-template-columns: repeat(2, minmax(0, 1fr)); gap: 0.5rem; align-items: end; }
.three { grid-template-columns: repeat(3, minmax(0, 1fr)); }

@media print {
  .stretches:not(:has(.stretch)) { display: none; }
  .stretches { grid-template-columns: repeat(2, minmax(0, 1fr)); align-items: start; column-gap: 2rem; }
  .stretches header { grid-column: 1 / -1; }
  .stretch { break-inside: avoid; }
}

.camera, .stretch { display: grid; gap: 0.5rem; padding-top: 0.75rem; border-top: 1px solid var(--border); }
.title { display: flex; gap: 0.5rem; align-items: center; }
.title input { flex: 1; min-width: 0; font-weight: 600; }
