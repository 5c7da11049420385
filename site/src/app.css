main {
  display: grid;
  grid-template: "header panel" auto "hours panel" auto "promise panel" auto "stage panel" minmax(0, 1fr) "tale panel" auto / minmax(0, 1fr) 24.5rem;
  height: 100dvh;
  min-height: 34rem;
}

header { grid-area: header; display: flex; flex-wrap: wrap; align-items: center; gap: 0 0.2rem; padding: 0.4rem 1rem; }
h1 { margin: 0 auto 0 0; font-size: 1.4rem; font-style: italic; color: #ffe3c2; text-shadow: 0 0 14px #ff5470; }

.stage { grid-area: stage; container-type: size; max-height: 100svh; }
.stage :global(.scene) { width: 100cqw; height: 100cqh; }

/* In their usual corner, these would hide coins on the canal bed. */
.stage :global(.zoomable-buttons) { inset: 0.2rem 0.2rem auto auto; scale: 0.85; transform-origin: top right; }

/* In a narrow picture they'd hide a full tin here too, so they get a strip of sky to themselves. */
@container (max-width: 52rem) {
  .stage :global(.scene) { box-sizing: border-box; padding-top: 2rem; }
}

.tale { grid-area: tale; display: grid; align-items: center; min-height: 5.5rem; padding: 0.4rem max(1rem, 50% - 26rem); }

aside {
  grid-area: panel;
  display: flex;
  flex-direction: column;
  gap: 0.6rem;
  padding: 0.5rem 0.9rem 0;
  overflow-y: auto;
  border-left: 1px solid var(--border);
  background: var(--card);
  outline: none;
}

/* A control that gets the focus has to be scrolled clear of the buttons that stick to the bottom. */
aside > :global(:not(.buttons) button) { scroll-margin-bottom: 5rem; }

@media (max-width: 56rem) {
  main { grid-template: "header" "hours" "promise" "stage" "tale" "panel" / minmax(0, 1fr); height: auto; }

  /* The hours scroll into view with the picture, as far as there's room for them. */
  .stage { --height: calc(100vw * 2 / 3 + 2rem); height: var(--height); scroll-margin-top: clamp(0px, 100svh - var(--height), 9rem); }
  aside { overflow: visible; border-left: 0; }
}

/* The masthead is short of room on a phone, and where the panel has only just moved beside it. */
@media (max-width: 36rem), (56rem < width <= 61rem) {
  h1 { width: 100%; }
  header { justify-content: space-between; column-gap: 0; }
  header button { padding-inline: 0.3rem; }
}
