path { fill: none }
.course { stroke: #a3b0f7; stroke-width: 36 }
.stop-edge { stroke: #1c2f7a; stroke-width: 42 }
.stop { stroke: #a3b0f7; stroke-width: 35 }
.stop-sign rect { fill: #1c2f7a }
.stop-sign text { font: 700 11px var(--font-sans); text-anchor: middle; fill: #fff }
