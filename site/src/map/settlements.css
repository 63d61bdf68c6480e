.platform { fill: #ddd6c6; stroke: #7d7461; stroke-width: 1.5 }
.posts { stroke: #5d3a22; stroke-width: 2 }
.built { animation: build 0.7s cubic-bezier(0.3, 1.6, 0.5, 1) }

.paint-0 { --wall: #fff3d9; --roof: #c2502f }
.paint-1 { --wall: #f7c9b8; --roof: #37788a }
.paint-2 { --wall: #c4e4e6; --roof: #9c3f44 }
.paint-3 { --wall: #fae08c; --roof: #5a6396 }
.deserted { --wall: #b5b0a1; --roof: #7b776c }

.dooryard { fill: #e3d2a6 }
.deserted .dooryard { fill: #6f9150 }
.wall { fill: var(--wall); stroke: #4b3a2e66; transition: fill 1s }
.roof { fill: var(--roof); transition: fill 1s }
.window { fill: #ffc94a; stroke: #4b3a2e }
.deserted .window { fill: #4b3a2e }
.resident path { stroke: var(--roof); stroke-width: 5 }
.resident circle { fill: #7a4b2b }

.traveler path { stroke: #3446a8; stroke-width: 6.5 }
.traveler:nth-child(even) path { stroke: #b32a78 }
.traveler circle { fill: #7a4b2b; stroke: #fffaea }
.signal { stroke: #2a2726; stroke-width: 1.2 }
.mast { fill: #fffaea }
.lamp { fill: #ffd23f }

.stones { fill: #a9a79a; stroke: #5f5e54 }
.cracks { fill: none; stroke: #5f5e54; stroke-width: 0.8 }
.weeds { fill: none; stroke: #3f6b34; stroke-width: 1.6 }

text { text-anchor: middle; stroke: #fffaea; stroke-width: 4.5; paint-order: stroke }
.village-name { font: italic 700 17px var(--font-heading); fill: var(--ink) }
.ruin-name { font: italic 13px var(--font-heading); fill: #45443c; stroke: #dcdac8; stroke-width: 3 }
.plea { font: 700 14px var(--font-sans); fill: #b3301f }

@keyframes build { from { scale: 0 } }
