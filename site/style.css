@import "stet/look";

@palette { color: #a8481f; gray: warm }

:root {
  --font-heading: "Iowan Old Style", "Palatino Linotype", Palatino, Georgia, "Liberation Serif", serif;
  --page-width: 82rem;
  --gutter: clamp(0.75rem, 2.5vw, 2rem);

  --sand: light-dark(#f5eee2, #17120f);
  --good: light-dark(#2f6b3a, #86cb8f);
  --close: light-dark(#8a5a00, #edbd5a);
  --bad: light-dark(#b3261e, #ff8f84);
  --power: light-dark(#eab544, #d9a63a);
  --backlog: light-dark(#6b5548, #84705f);
  --on-camera: light-dark(#fff, #17120f);
  --missed-hatch: repeating-linear-gradient(135deg, var(--bad) 0 2px, transparent 2px 5px);
}

/* No camera is red, which is kept for footage that's missed. */
:root {
  --camera-0: light-dark(#1f6f7a, #62bcc7);
  --camera-1: light-dark(#667316, #b4c35a);
  --camera-2: light-dark(#7a4a8f, #c59ddb);
  --camera-3: light-dark(#a85d12, #eba660);
  --camera-4: light-dark(#3a5ba8, #92aef0);
  --camera-5: light-dark(#9c4070, #e79bc2);
}
.camera-0 { --camera: var(--camera-0); }
.camera-1 { --camera: var(--camera-1); }
.camera-2 { --camera: var(--camera-2); }
.camera-3 { --camera: var(--camera-3); }
.camera-4 { --camera: var(--camera-4); }
.camera-5 { --camera: var(--camera-5); }

html, body { background: var(--sand); }
h2 { margin: 0; font-family: var(--font-heading); font-size: 1.4rem; }
tbody tr, thead tr { --row-background: var(--card); }

.workspace {
  display: grid;
  grid-template-columns: minmax(0, 1fr);
  gap: 1rem;
  max-width: var(--page-width);
  margin: auto;
  padding: 1.25rem var(--gutter) 2rem;
  overflow-wrap: break-word;
}
.plan, .results { display: grid; grid-template-columns: minmax(0, 1fr); gap: 1rem; align-content: start; }

/* On a wide screen the plan stays in view beside the results. */
@media screen and (min-width: 1000px) {
  .workspace { grid-template: auto 1fr / 23.5rem minmax(0, 1fr); }
  .plan {
    grid-area: 1 / 1 / 3;
    position: sticky;
    top: 1rem;
    max-height: calc(100dvh - 2rem);
    overflow-y: auto;
    border-radius: 12px;
    scrollbar-width: thin;
  }
}

.plan-notice { justify-content: center; padding: 0.6rem var(--gutter); background: color-mix(in srgb, var(--power) 35%, var(--card)); }

.workspace p { margin-block: 0; }
.note { color: var(--muted-foreground); font-size: 0.82rem; }

.panel {
  display: grid;
  grid-template-columns: minmax(0, 1fr);
  gap: 1.1rem;
  padding: clamp(0.9rem, 2vw, 1.5rem);
  border: 1px solid var(--border);
  border-radius: 12px;
  background: var(--card);
}

/* What the form's panels share. */
.plan .panel { gap: 0.75rem; padding: 1rem; outline: none; }
.plan h2 { font-size: 1.15rem; }
.plan .fields { display: grid; grid-template-columns: repeat(2, minmax(0, 1fr)); gap: 0.5rem; align-items: end; }
.plan .three { grid-template-columns: repeat(3, minmax(0, 1fr)); }
.plan :is(.camera, .stretch) { display: grid; gap: 0.5rem; padding-top: 0.75rem; border-top: 1px solid var(--border); }
.plan .title { display: flex; gap: 0.5rem; align-items: center; }
.plan .title input { flex: 1; min-width: 0; font-weight: 600; }

.camera-tag {
  display: inline-grid;
  flex: none;
  place-items: center;
  width: 1.25rem;
  height: 1.55rem;
  border-radius: 3px;
  clip-path: polygon(0 0, 70% 0, 100% 22%, 100% 100%, 0 100%);
  background: var(--camera);
  color: var(--on-camera);
  font: 700 0.75rem/1 var(--font-sans);
  forced-color-adjust: none;
}

/* On paper the answers come first, and then the figures that they came from. */
@media print {
  html, body { background: none; }
  .workspace { padding: 1rem 0 0; print-color-adjust: exact; }
  .plan { order: 1; grid-template: auto 1fr / 1fr 1fr; align-items: start; }
  .plan > :nth-child(4) { grid-area: 1 / 2 / 3; }
  .plan > .stretches { order: 1; grid-column: 1 / -1; }
  .plan button, .picker { visibility: hidden; }
  .panel { break-inside: avoid; }
  .follow, .ledger, .plan-notice { display: none !important; }
}

@media (prefers-reduced-motion: reduce) {
  * { transition: none !important; }
}
