.metal { fill: var(--metal); stroke: var(--rim); stroke-width: 2; }
.coin text { font: 700 14px var(--font-sans); letter-spacing: -0.5px; text-anchor: middle; fill: #1b1420; }

.coin-one { --metal: #e39a6d; --rim: #9c5632; }
.coin-two { --metal: #f6d365; --rim: #b48a1f; }
.coin-five { --metal: #e3e9f2; --rim: #8b97ab; }
.coin-ten { --metal: #9ad8f5; --rim: #eaf6ff; }
.coin-twenty { --metal: #8fe3b4; --rim: #f6d365; }
.coin-holed { --metal: #e0405a; --rim: #ffe9a8; }

.coin-holed .metal { stroke-width: 1.3; }
.beading { fill: none; stroke: var(--rim); stroke-width: 1.7; stroke-linecap: round; stroke-dasharray: 0 1; }
.halo { fill: none; stroke: #ff547088; stroke-width: 5; animation: pulse 1.4s ease-in-out infinite alternate; }

.token { width: var(--token, 1.75rem); height: var(--token, 1.75rem); overflow: visible; flex: none; }
.handful { display: inline-flex; flex-wrap: wrap; gap: 1px; vertical-align: middle; }

@keyframes pulse { to { opacity: 0.2; } }
