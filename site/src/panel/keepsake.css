/* The dialog is the book's cloth cover, and the lives are written on paper inside it. */
.book { width: 58rem; padding: 0 0.9rem; scroll-padding-bottom: 4rem; border: 1px solid #a8683f; background: #4a1528; --ink: #33241c; --faint-ink: #6b5443; --rule: #c9b28c; }
.book footer { position: sticky; bottom: 0; margin: 0; padding: 0.6rem 0; background: #4a1528; }
p { margin: 0; }

.cover { display: grid; justify-items: center; gap: 0.2rem; padding: 1.1rem 0.5rem 0; text-align: center; --token: 2.4rem; }
.cover h2 { margin: 0; font-size: 1.9rem; color: #ffdf9e; }
.cover p { font: italic 0.95rem var(--font-heading); color: #e9c6b4; }

.spread {
  display: grid;
  grid-template-columns: 1fr 1fr;
  border-radius: 0.4rem;
  color: var(--ink);
  background: linear-gradient(90deg, #0000 45%, #5a3a1a30 49.7%, #5a3a1a70 50%, #5a3a1a30 50.3%, #0000 55%), #f6ecd6;
  box-shadow: 0 2px 0 #d9c9a5, 0 4px 0 #b5a27c;
}

.life { display: flex; flex-direction: column; gap: 0.6rem; min-width: 0; padding: 1.2rem 1.7rem; font-family: var(--font-heading); --own-ink: color-mix(in srgb, var(--tint) 36%, #1d1010); }
.heading { display: flex; align-items: center; gap: 0.7rem; padding-bottom: 0.6rem; border-bottom: 3px double var(--rule); }
.heading :global(.portrait) { width: 3.2rem; height: 3.2rem; box-shadow: 0 0 0 3px var(--tint), 0 0 0 4px var(--own-ink); }
h3 { flex: 1; margin: 0; font: 700 1.25rem/1.15 var(--font-heading); color: var(--own-ink); }
h3 small { display: block; font: italic 0.9rem var(--font-heading); color: var(--faint-ink); }
.count { padding: 0.1rem 0.6rem; border-radius: 1rem; white-space: nowrap; color: var(--own-ink); background: color-mix(in srgb, var(--tint) 35%, #0000); }

ol { display: grid; gap: 0.5rem; margin: 0; padding: 0 0 0 1.3rem; }
ol li { margin: 0; font-size: 1rem; line-height: 1.35; }
ol li::marker { font-style: italic; color: var(--faint-ink); }
.blank { min-height: 1.35em; border-bottom: 1px dotted #a58c66; }

/* A favor is a slip of the night pasted in, since neon doesn't show on paper. */
.favor { display: flex; flex-wrap: wrap; align-items: center; gap: 0.5rem 0.6rem; margin-top: 0.3rem; padding: 0.6rem 0.8rem; border-radius: 0.5rem; color: var(--foreground); background: var(--popover); }
.favor p { flex: 1 1 9rem; font-size: 0.95rem; line-height: 1.25; }
.promise-buttons { display: flex; flex-basis: 100%; flex-wrap: wrap; gap: 0.4rem; }
.promise-buttons button { flex: auto; padding-inline: 0.4rem; }
.favor .hitch { flex-basis: 100%; font-style: italic; color: var(--long); }
.favor button { font-family: var(--font-sans); }
.favor b { color: var(--tint); }

.last-page { padding: 0.7rem 0.9rem; border: 1px solid var(--rule); background: #fffaf0; box-shadow: 0 2px 5px #5a3a1a30; }
h4 { margin: 0 0 0.2rem; font: 700 0.75rem var(--font-heading); letter-spacing: 0.12em; text-align: center; text-transform: uppercase; color: var(--own-ink); }
.last-page p { font-size: 1rem; font-style: italic; line-height: 1.4; }

.tenth-ending { display: grid; justify-items: center; gap: 0.5rem; margin-top: 0.8rem; padding: 1.1rem; border: 1px solid var(--long); border-radius: 0.7rem; text-align: center; background: radial-gradient(at top, #8f3468, #2c1d55 75%); }
.tenth-ending h3 { font-size: 1.6rem; font-style: italic; color: #ffdf9e; }
.tenth-ending p { max-width: 38rem; font: 1.05rem/1.4 var(--font-heading); }
.company { display: flex; flex-wrap: wrap; justify-content: center; }
.company :global(.portrait) { margin-inline: -0.2rem; box-shadow: 0 0 0 1.5px var(--long); }

.tally { display: grid; grid-template-columns: repeat(6, 1fr); gap: 0.6rem 0.2rem; margin: 0; padding: 0; list-style: none; }
.tally li { display: grid; justify-items: center; margin: 0; font-size: 0.75rem; text-align: center; }
.tally span { margin-top: 0.2rem; color: var(--muted-foreground); }
.tally b { font-size: 0.9rem; color: var(--tint); }

@media (max-width: 44rem) {
  .book { padding-inline: 0.5rem; }
  .spread { grid-template-columns: 1fr; background: linear-gradient(90deg, #5a3a1a50, #0000 0.9rem), #f6ecd6; }
  .life { padding: 1.1rem 0.9rem 1.1rem 1.1rem; }
  .cover h2 { font-size: 1.5rem; }
  .tally { grid-template-columns: repeat(3, 1fr); }
}
