.glide { animation: set-out 0.76s linear both; }
.loft { animation: loft 0.38s cubic-bezier(0.33, 0.67, 0.67, 1) 2 alternate both; animation-delay: inherit; }
.spin { animation: spin 0.76s linear both; animation-delay: inherit; filter: drop-shadow(0 0 6px #ffe9a8); }
.sink { animation: sink 1.15s 0.76s ease-out both; opacity: 0.7; }
.splash { fill: none; stroke: #dff4ff; stroke-width: 3; opacity: 0; animation: splash 0.9s 0.76s ease-out; }

.sunken { transform: scaleY(0.82); opacity: 0.8; }
.glint { fill: white; transform-origin: 8px -9px; animation: glint 1.3s ease-in infinite alternate; }

@keyframes set-out { from { translate: 0 0; } }
@keyframes loft { to { transform: translateY(-95px) scale(1.5); } }
@keyframes spin { to { transform: rotate(360deg); } }
@keyframes sink { from { translate: 0 0; opacity: 1; } }
@keyframes splash { from { transform: scale(0.1); opacity: 1; } }
@keyframes glint { from { transform: scale(0); } }
