.temple { fill: #33205a; }
.wall { fill: #1a1438; }
.roof { fill: #0f0c27; }
.stilts { fill: none; stroke: #0b0a1e; stroke-width: 5; }
.pane { fill: #261d4a; }
.pane.lit { fill: #e59a52; opacity: 0.7; }
.pane-glimmer { stroke: #e59a5240; stroke-width: 2.5; stroke-linecap: round; }
.wire { fill: none; stroke: #0b0a1e; stroke-width: 1.5; }
.bulbs { fill: none; stroke: #ffd9a0; stroke-width: 4.5; stroke-linecap: round; stroke-dasharray: 0 24.8; }
.mud { fill: #071a24d0; }
.weed { fill: none; stroke: #12463f; stroke-width: 3; stroke-linecap: round; }
