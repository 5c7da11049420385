.begun, .with-promise, .collection { margin-top: 0.9rem; font-size: 0.8rem; color: var(--muted-foreground); }
p { margin: 0 0 0.3rem; }
ul { display: flex; flex-wrap: wrap; gap: 0.3rem; margin: 0; padding: 0; list-style: none; }
li { margin: 0; padding: 0.1rem 0.7rem; border: 1px dashed #564e8a; border-radius: 1rem; }
.found { border: 1px solid var(--long); color: var(--long); }

/* Each button has a cell of its own, so none moves when "Start over" comes and goes. */
footer { display: grid; grid-template-columns: repeat(4, minmax(0, 1fr)); }
.primary { grid-column: -2; }

@media (max-width: 36rem) {
  footer { grid-template-columns: repeat(2, minmax(0, 1fr)); }
}
