.hours { grid-area: hours; display: flex; flex-wrap: wrap; align-items: center; gap: 0.2rem 0.5rem; padding: 0 1rem 0.4rem; }
.now { display: grid; justify-content: start; gap: 0; width: 9.5rem; margin: 0; line-height: 1.2; }
.now b { font: 700 1.15rem var(--font-heading); text-decoration: underline dotted 1px; text-underline-offset: 3px; }
.now small { color: var(--muted-foreground); }

ol { display: flex; flex: 1 1 20rem; gap: 2px; min-width: 0; margin: 0; padding: 0; list-style: none; }
li { display: grid; flex: 1; justify-items: center; gap: 2px; min-width: 0; margin: 0; padding: 3px 0; border-radius: 6px; color: #8f97cf; background: #ffffff08; }
.range-easy { --range: var(--easy); background: #5ff0e01f; }
.range-long { --range: var(--long); background: #ffc8701f; }
.past { opacity: 0.3; }
.current { color: white; box-shadow: 0 0 0 1.5px white; }

.marks { display: flex; align-items: center; gap: 2px; height: 11px; }
.ring { width: 11px; height: 11px; border: 3.5px solid var(--range); border-radius: 50%; }
.errand { width: 5px; height: 5px; border-radius: 50%; background: var(--tint); }

.timetable p { margin: 0.4rem 0; }
.gone { color: var(--muted-foreground); }

@media (max-width: 34rem) {
  .hours { padding-inline: 0.5rem; }
  .now { display: flex; align-items: baseline; gap: 0.6rem; width: 100%; padding-left: 0.5rem; }
}

/* A high-contrast theme drops shadows and backgrounds, and gives every border one color. A long
   toss's ring is then dashed, as it is on the water. */
@media (forced-colors: active) {
  .current { outline: 2px solid; outline-offset: -1px; }
  .errand { background: CanvasText; }
  .range-long .ring { border: 2px dashed; }
}
