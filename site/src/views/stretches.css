@media print {
  .stretches:not(:has(.stretch)) { display: none; }
  .panel.stretches { grid-template-columns: repeat(2, minmax(0, 1fr)); align-items: start; column-gap: 2rem; }
  .stretches header { grid-column: 1 / -1; }
  .stretch { break-inside: avoid; }
}
