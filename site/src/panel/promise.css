.promised { grid-area: promise; display: flex; align-items: center; justify-content: center; gap: 0.5rem; margin: 0 0 0.3rem; padding: 0 0.5rem; font: italic 1rem/1.15 var(--font-heading); color: var(--tint); background: linear-gradient(90deg, #0000, color-mix(in srgb, var(--tint) 18%, #0000), #0000); }
.box { display: grid; flex: none; place-items: center; width: 1.25rem; height: 1.25rem; border: 1.5px solid var(--tint); border-radius: 0.3rem; }
.kept .box { color: var(--background); background: var(--tint); }
.box :global(svg) { stroke-width: 3.5; }
