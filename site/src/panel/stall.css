.range-easy { --range: var(--easy); }
.range-long { --range: var(--long); }
.range-too_far { --range: #a29dc4; }

.sellers { display: flex; gap: 0; flex: none; }
.sellers :global([role="tab"]) { flex: 1; min-width: 0; height: auto; padding: 0.3rem 0; justify-content: center; }
.hail { display: grid; justify-items: center; gap: 0.2rem; font-size: 0.75rem; }
.hail :global(svg) { box-shadow: 0 0 0 2px var(--range); }
.hail.range-too_far :global(svg) { box-shadow: none; opacity: 0.45; }

.stall { display: grid; gap: 0.45rem; padding: 0; margin: 0; }
.heading { display: flex; justify-content: space-between; align-items: baseline; gap: 0.5rem; }
h2 { margin: 0; font-size: 1.2rem; color: var(--tint); }
h2 small { font-size: 0.85rem; font-weight: 400; font-style: italic; }
small { color: var(--muted-foreground); }
.whereabouts { color: var(--range); font-size: 0.8rem; white-space: nowrap; }

.offers { display: grid; gap: 0.35rem; margin: 0; padding: 0; border: 0; min-width: 0; }
.offer-row { display: flex; align-items: center; gap: 0.35rem; }
h3 { flex: 0 0 2.7rem; margin: 0; font: 600 0.68rem var(--font-sans); letter-spacing: 0.06em; text-transform: uppercase; color: var(--muted-foreground); }

.choice { flex: 1; min-width: 0; height: auto; min-height: 2.2rem; gap: 0.3rem; padding: 0.15rem 0.3rem; font-size: 0.85rem; background: #ffffff0a; }
.choice:hover:enabled { background: #ffffff1a; }
.choice.lacking { border: 1px dashed var(--border); background: none; }
.choice.lacking :global(svg) { opacity: 0.35; }
.choice[aria-pressed="true"] { border-color: var(--tint); box-shadow: 0 0 0 1px var(--tint), 0 0 14px -3px var(--tint); }
.ware { display: grid; text-align: start; line-height: 1.15; }
.ware b { color: var(--long); font-size: 1rem; }
.ware small { font-size: 0.72rem; font-weight: 400; }

/* A high-contrast theme leaves a pressed button's colors to the page, so they have to be its pair. */
@media (forced-colors: active) {
  .offers .choice[aria-pressed="true"] { border-color: Highlight; outline-color: CanvasText; background: Highlight; box-shadow: none; }
  .choice[aria-pressed="true"] :is(b, small) { color: inherit; }
}
