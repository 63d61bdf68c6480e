.coupling { stroke: #2a2726; stroke-width: 3; translate: 0 -4px }
.wheels { stroke: #2a2726; stroke-width: 8 }
.deck { fill: #b9814c; stroke: #7a4f2d; stroke-width: 1 }
.stakes { stroke: #43301f; stroke-width: 2.4 }
.canes { stroke: #f0d964; stroke-width: 3 }
.cargo { animation: heave 0.3s ease-out }

.saloon { fill: #f6ead0; stroke: #4a7cc4; stroke-width: 2 }
.benches { stroke: #cdb184; stroke-width: 4 }
.coat { fill: #b32a78 }
.head { fill: #7a4b2b; stroke: #fffaea }

.brass { stroke: #ecc04f; stroke-width: 1.2 }
.cab { fill: #cfeaf0; stroke: #14604f; stroke-width: 1.5; stroke-dasharray: 2 9 4 12 2 0 }
.funnel { fill: #151313; stroke: #d98e43; stroke-width: 1.6 }

.steam { opacity: 0; transform-box: fill-box; transform-origin: center; animation: puff 2.4s linear infinite }
.steam.hard { animation-duration: 0.6s }

@keyframes heave { from { opacity: 0; translate: 0 -22px } }
@keyframes puff {
  from { opacity: 0.95; scale: 0.6 }
  to { opacity: 0; scale: 2.2; translate: 6px -30px }
}
