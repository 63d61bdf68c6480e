path { fill: none }

.soil { fill: var(--soil); stroke: var(--soil); stroke-width: 7; transition: fill 0.8s, stroke 0.8s }
.furrows { stroke: #3a1e0c22; stroke-width: 5 }
.stubble { --soil: #b57c4e }
.shoots { --soil: #96683f }
.tall { --soil: #3f6b34; --stalk: #9fbd5c; --low-leaf: #4c9440; --high-leaf: #7cbf55 }
.ripe { --soil: #7d7a2e; --stalk: #8e4a47; --low-leaf: #b1ad3e; --high-leaf: #dfcb5b }

.stumps { stroke: #f0dba2; stroke-width: 2 }
.sprouts { stroke: #a9dc62; stroke-width: 2 }
.stalks { stroke: var(--stalk); stroke-width: 2 }
.low-leaves { stroke: var(--low-leaf); stroke-width: 2.8 }
.high-leaves { stroke: var(--high-leaf); stroke-width: 2.2 }
.plumes { stroke: #fbeee2; stroke-width: 3 }
.plants { animation: sprout 0.8s ease-out }

.fence-edge { stroke: #5d3f22; stroke-width: 7 }
.fence-bar { stroke: #fff6df; stroke-width: 3.5 }
.fence-post { fill: #fff6df; stroke: #5d3f22; stroke-width: 1.6 }

text { font: 700 14px var(--font-sans); text-anchor: middle; fill: #fff }
.signpost { font: 700 13px var(--font-heading); fill: #fff6df; stroke: #5d3f22; stroke-width: 4; paint-order: stroke }
.countdown rect { fill: #33290fc4 }
.countdown text { font-size: 12.5px; fill: #fdf0c4 }

.beacon { fill: #fff3b055; stroke: #fff8d6; stroke-width: 2.5; animation: glow 0.9s ease-in-out infinite alternate }

.bundle { animation: drop 0.5s ease-out }
.canes-edge { stroke: #5c3b1c; stroke-width: 7 }
.canes { stroke: var(--cane); stroke-width: 3.8 }
.twine { stroke: #7d3a35; stroke-width: 2 }
.tag { fill: var(--tag); stroke: #fffaf0; stroke-width: 2 }

@keyframes sprout { from { opacity: 0.2; scale: 1 0.85 } }
@keyframes drop { from { opacity: 0; translate: 0 -14px } }
@keyframes glow { to { scale: 1.3; opacity: 0.6 } }
