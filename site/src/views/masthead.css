.masthead {
  position: relative;
  overflow: hidden;
  color: #fff6e8;
  background: linear-gradient(#241a33, #5d2c3c 48%, #b9552f 84%, #e08a3a);
  border-bottom: 6px solid #1c1412;
}
img { position: absolute; right: max(0px, 50% - 44rem); bottom: -1px; height: 100%; max-width: none; }
.inside { position: relative; display: grid; gap: 0.9rem; max-width: var(--page-width); margin: auto; padding: 1.6rem var(--gutter) 1.4rem; }
h1 { font-size: clamp(1.6rem, 3.4vw, 2.5rem); line-height: 1.1; }
p { margin-top: 0.4rem; color: inherit; }

.tools :global(button) { color: inherit; background: #1c141266; border: 1px solid #fff6e844; }
.tools :global(button:hover) { background: #1c1412aa; }

@media (max-width: 1050px) {
  img { height: 5.5rem; }
  .inside { padding-bottom: 4.5rem; }
}

@media print {
  .masthead { color: inherit; background: none; border: 0; }
  .inside { padding: 0; }
  img, .tools { display: none; }
}
