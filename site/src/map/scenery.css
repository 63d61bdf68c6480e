.grass { fill: var(--grass); transition: fill 2s }
.lush { fill: var(--lush); transition: fill 2s }
.tuft { fill: none; stroke: #4d702c55; stroke-width: 1.4 }
.flowers { stroke: var(--flowers); stroke-width: 3.6; transition: stroke 2s }
.yard { fill: #dfcb9c }
.shadow { fill: #23301a2e }

.bank, .shallows, .deeps, .ripple, .trickle { fill: none }
.bank { stroke: #e5d7a6; stroke-width: 72 }
.shallows { stroke: #8ecbc6; stroke-width: var(--river-width); transition: stroke-width 2s }
.deeps { stroke: #69b4bd; stroke-width: 50 }
.ripple { stroke: #d5f0ec; stroke-width: 1.5 }
.sandbar { fill: #e5d7a6 }
.trickle { stroke: #8ecbc6; stroke-width: 3 }
.pebbles { stroke: #b3a684; stroke-width: 5 }

.scrub { stroke: #55833f; stroke-width: 10 }
.crown { fill: #4f8c48; transition: fill 2s }
.crown.flame { fill: var(--blossom) }
.palm-trunk { fill: none; stroke: #8a6a45; stroke-width: 3.5 }

.ribs { stroke: #0002; stroke-width: 1.2 }
.mill-sign { font: 700 11px var(--font-heading); letter-spacing: 2px; text-anchor: middle; fill: #843f2e }
.smoke { fill: #fff; opacity: 0; transform-box: fill-box; transform-origin: center; animation: drift 6s linear infinite }

@keyframes drift {
  from { opacity: 0.8; scale: 0.5 }
  to { opacity: 0; scale: 2.2; translate: 30px -48px }
}
