.neon path { fill: none; stroke: currentColor; stroke-linecap: round; stroke-linejoin: round; }
.neon-haze { stroke-width: 12; stroke-opacity: 0.08; }
.neon-glow { stroke-width: 6; stroke-opacity: 0.2; }
.neon-tube { stroke-width: 2.4; }
.neon .neon-core path { stroke: white; stroke-width: 0.7; stroke-opacity: 0.8; }

.neon-icon { width: 2rem; height: 2rem; flex: none; }

.reflection { opacity: 0.7; }
.shiver { animation: shiver 1.1s ease-in-out infinite alternate; }

@keyframes shiver {
  from { transform: translateX(-1.4px); }
  to { transform: translateX(1.4px); }
}
