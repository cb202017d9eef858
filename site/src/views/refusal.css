/* It clears the verdict's bar on a narrow screen, and keeps to the form's column on a wide one. */
.refusal {
  position: fixed;
  bottom: 6rem;
  z-index: 2;
  display: flex;
  align-items: center;
  justify-content: space-between;
  width: min(23.5rem, 100vw - 2 * var(--gutter));
  padding: 0.4rem 0.4rem 0.4rem 1rem;
  border: 2px solid var(--bad);
  border-radius: 8px;
  background: var(--card);
  box-shadow: 0 4px 16px #0004;
}

@media (min-width: 1000px) {
  .refusal { bottom: 0.5rem; }
}

@media print {
  .refusal { display: none; }
}
