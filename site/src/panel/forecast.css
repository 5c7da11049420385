p { margin: 0; }

.forecast { display: grid; align-content: start; gap: 0.3rem; flex: 1 0 auto; }
.then, .tip { font-size: 0.82rem; color: var(--muted-foreground); }
.obstacle { padding-left: 0.6rem; border-left: 3px solid #ff5470; font-size: 0.85rem; }
.omen { font: italic 1.05rem var(--font-heading); color: var(--long); }
