.hull { fill: #3b2230; stroke: #170d1c; stroke-width: 2; }
.gunwale { fill: none; stroke: var(--tint); stroke-width: 3.5; stroke-linecap: round; }
.name { font: 700 15px var(--font-sans); text-anchor: middle; fill: #fdf0dc; }
.pole { fill: none; stroke: #8a6248; stroke-width: 3.5; stroke-linecap: round; }
.awning { fill: color-mix(in srgb, var(--tint) 50%, #241640); }
.fruit { fill: var(--tint); stroke: #0006; stroke-width: 1.5; }
.pot { fill: #9aa3b8; }
.paper { fill: #ffb45e; stroke: #e2503c; stroke-width: 2.5; }
.raincoat { fill: #ffd23f; }
.seam { fill: none; stroke: #b98a12; stroke-width: 1.5; }
.tin rect { fill: #0b0d22e0; stroke: var(--tint); stroke-width: var(--tin-edge, 1.2); }

.steam, .glimmer { fill: none; stroke-width: 3; stroke-linecap: round; animation: waver 1.7s ease-in-out infinite alternate; }
.steam { stroke: #fff7; }
.glimmer { stroke: var(--tint); stroke-opacity: 0.25; stroke-dasharray: 34 9 16 7; }
.bob { animation: bob 2.3s ease-in-out infinite alternate; }

@keyframes waver {
  from { transform: translateX(-3px); }
  to { transform: translateX(3px); }
}

@keyframes bob {
  from { transform: translateY(-1px) rotate(-1deg); }
  to { transform: translateY(1px) rotate(1deg); }
}
