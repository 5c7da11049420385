.passage { display: flex; align-items: center; gap: 0.9rem; --token: 2.5rem; animation: appear 0.6s; }
p { margin: 0; font: 1.1rem/1.35 var(--font-heading); }
b { color: var(--tint); }

.diary { display: grid; gap: 1rem; padding: 0; list-style: none; --token: 1.35rem; }
.diary li { display: grid; gap: 0.3rem; }
.diary p { font-size: 1rem; }
h3 { margin: 0; padding-top: 0.6rem; border-top: 1px solid var(--border); font: 0.75rem var(--font-sans); color: var(--long); }
small { margin-left: 3.4rem; color: var(--muted-foreground); }

@keyframes appear { from { opacity: 0; } }
