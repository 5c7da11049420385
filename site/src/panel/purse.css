.purse { display: grid; gap: 0.45rem; padding: 0.5rem 0.7rem; border: 1px solid var(--border); border-radius: 0.8rem; scroll-margin-bottom: 9rem; }
.purse.paying { border-color: var(--long); background: #ffc8700f; }
h2 { margin: 0; font-size: 1rem; }
.coins { display: flex; flex-wrap: wrap; gap: 0.2rem; --token: 2.4rem; }
.coins button { display: flex; width: auto; padding: 0; border-radius: 50%; opacity: 1; transition: translate 0.12s; }
.coins button[aria-pressed="true"] { translate: 0 -4px; box-shadow: 0 0 0 2px white, 0 0 14px 2px var(--long); }

.basket ul { display: grid; grid-template-columns: repeat(auto-fill, minmax(10rem, 1fr)); gap: 0.3rem; margin: 0.3rem 0 0; padding: 0; list-style: none; }
.basket li { display: flex; align-items: center; gap: 0.15rem; margin: 0; padding: 0.15rem 0.25rem 0.15rem 0.1rem; border-radius: 0.6rem; background: #ffffff0a; }
.basket :global(.portrait) { width: 1.7rem; height: 1.7rem; box-shadow: 0 0 0 1px var(--tint); }
.carried { display: grid; flex: 1; font-size: 0.82rem; line-height: 1.15; }
.carried b { color: var(--long); }
.carried small { font-size: 0.7rem; color: var(--tint); }
