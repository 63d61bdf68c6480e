path { fill: none; stroke: #fff; stroke-width: 2 }

.high-water ellipse { fill: #3f8fa8; stroke: #d5f0ec; stroke-width: 4 }
.high-water path { animation: swell 1.4s ease-in-out infinite alternate }

.washout rect { fill: #e2532f44; stroke: #d8291a; stroke-width: 3.5 }
.washout circle { fill: #d8291a; stroke: #fff; stroke-width: 2 }

@keyframes swell { from { translate: -2px 1px } to { translate: 2px -1px } }
