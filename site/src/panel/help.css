.customs { display: grid; grid-template-columns: auto 1fr; gap: 0.6rem 1rem; margin: 0.8rem 0; --token: 1.35rem; }
dt { margin: 0; font: italic 700 1.05rem/1.3 var(--font-heading); color: #ffe3c2; }
dd { margin: 0; font-size: 0.9rem; }
.long { color: var(--long); }
.easy { color: var(--easy); }

@media (max-width: 34rem) {
  .customs { grid-template-columns: 1fr; gap: 0.3rem; }
}
