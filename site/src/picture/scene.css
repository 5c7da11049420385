.scene { position: relative; overflow: hidden; user-select: none; background: linear-gradient(#15113a 50%, #071d28 50%); }
.canal { display: block; width: 100%; height: 100%; }

.afloat { transition: translate 1.1s ease-in-out; }
.boat, .takings { cursor: pointer; }
.hailed { --tin-edge: 3.5; }
.craft { transition: filter 1.1s; }
.range-too_far .craft { filter: brightness(0.68); }
.boat:hover .craft { filter: none; transition-duration: 0.15s; }
.wake { fill: #ffffff14; stroke: var(--tint); stroke-width: 2.5; }

.float { fill: #6b6790; stroke: #0b0d22; stroke-width: 1.5; }
.range-easy .float { fill: var(--easy); }
.range-long .float { fill: var(--long); }

.rings { pointer-events: none; }
.reach, .easy-reach { stroke-width: 2; transition: rx 1.1s, ry 1.1s; }
.reach { fill: #ffc8700a; stroke: var(--long); stroke-opacity: 0.75; stroke-dasharray: 10 8; }
.easy-reach { fill: #5ff0e00f; stroke: var(--easy); stroke-opacity: 0.55; }

/* During an errand, your rings give way to the buyer's. */
.faded { opacity: 0.2; transition: opacity 0.15s; }
.tinted :is(.reach, .easy-reach) { fill: var(--tint); fill-opacity: 0.06; stroke: var(--tint); stroke-opacity: 0.9; }

/* A toss cuts the drift short, so that coins fly only between boats that are drawn within reach. */
.tossing :is(.afloat, .reach, .easy-reach) { transition: none; }

.ripple { fill: none; stroke: #bcd4ff; opacity: 0; animation: ripple 2.2s ease-out infinite; }

.daybreak { transition: opacity 1.1s; }

.rainfall {
  position: absolute;
  inset: -100% 0 0;
  width: 100%;
  height: 200%;
  stroke: #c9dcff45;
  stroke-width: 1.2;
  pointer-events: none;
  animation: fall 1.3s linear infinite;
}

@keyframes ripple { from { transform: scale(0.1); opacity: 0.5; } }
@keyframes fall { to { transform: translateY(50%); } }
