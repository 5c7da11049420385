.grandmother { font-size: 0.85rem; margin-bottom: -0.5rem; }
.advice { margin: 0; font: italic 1.05rem var(--font-heading); color: var(--long); }
