p { margin: 0; font: 1.05rem/1.4 var(--font-heading); }

.closing { display: grid; flex: 1; align-content: start; gap: 0.5rem; }

.verdict { display: grid; gap: 0.5rem; text-align: center; }
.verdict h2 { margin: 0; font-size: 2rem; }
.vignette { display: grid; place-items: center; height: 9rem; overflow: hidden; border-radius: 0.7rem; --token: 5.5rem; }
.ending-correct_change .vignette { background: radial-gradient(circle, #fff3cf, #f2a65a 14%, #8f3468 42%, #2c1d55); }
.ending-correct_change :global(svg) { animation: come-home 1.4s ease-out; }
.ending-canal_keeps_it .vignette { background: linear-gradient(#1b5468, #08293b 75%, #071a24 76%); }
.ending-canal_keeps_it :global(svg) { transform: translateY(2.7rem) scale(0.7, 0.4); opacity: 0.7; }
.ending-dawn .vignette { background: linear-gradient(#4a4a8f, #ffb48a); }
.ending-dawn :global(svg) { transform: translateY(3.6rem); }

.meanwhile { display: flex; gap: 0.9rem; margin-top: 0.8rem; padding-top: 0.8rem; border-top: 1px solid var(--border); }
h3 { margin: 0; font: italic 700 1.15rem var(--font-heading); color: var(--tint); }

.in-the-book { display: grid; gap: 0.6rem; margin-top: 0.8rem; padding-top: 0.8rem; border-top: 1px solid var(--border); }
.in-the-book button { justify-self: center; }

@keyframes come-home { from { transform: translateY(-6rem) rotateY(1080deg); } }
