.big-day {
  display: grid;
  grid-template-columns: minmax(0, 1fr);
  gap: 0.75rem;
  padding: clamp(0.75rem, 2vw, 1.1rem);
  border-radius: 8px;
  outline: none;
  background: color-mix(in srgb, var(--power) 14%, var(--card));
}
.sliders { display: grid; grid-template-columns: repeat(auto-fit, minmax(9rem, 1fr)); gap: 0.6rem 1.5rem; }
.sliders label { font-weight: 400; }

h3 { margin: 0.3rem 0 0; color: var(--good); font: 700 1.35rem/1.2 var(--font-heading); }
h3.short { color: var(--bad); }

.effects { display: grid; grid-template-columns: repeat(auto-fit, minmax(7.5rem, 1fr)); gap: 0.75rem; margin: 0; }
.effects dt { color: var(--muted-foreground); font-size: 0.82rem; font-weight: 400; }
.effects dd { margin: 0; }
.with { font-size: 1.1rem; font-weight: 700; }

/* The offer of both cards and drives is wider than a phone. */
.row :global(button) { max-width: 100%; height: auto; white-space: normal; }
