.shirt { fill: color-mix(in srgb, var(--tint) 62%, #1a1438); }
.fold { fill: none; stroke: #0005; stroke-width: 1.5; }
.skin { fill: #e0a878; }
.features { fill: none; stroke: #3a2018; stroke-width: 1.3; stroke-linecap: round; }
.straw { fill: #ecd08a; }
.hair { fill: #2c1a26; }
.white { fill: #f6f1e7; }
.jewels { stroke: #ffd95e; stroke-width: 5; stroke-linecap: round; }

.portrait { width: 2.5rem; height: 2.5rem; flex: none; border-radius: 50%; background: #453a72; }
