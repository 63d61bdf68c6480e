path { fill: none }

.peg { fill: #fffaea; stroke: #5c4a2a99; stroke-width: 1.3 }
.bed { stroke: #e3d2a6; stroke-width: 25 }
.sleepers { stroke: #93704a; stroke-width: 18; stroke-linecap: butt; stroke-dasharray: 4 6; stroke-dashoffset: 7 }
.rails { stroke: #3f3b3c; stroke-width: 2.2 }
.buffer { stroke: #b9482f; stroke-width: 4 }

.bed.cut-off { stroke: #d3d0c2 }
.sleepers.cut-off { stroke: #b0aa9b }
.rails.cut-off { stroke: #8b877e }

.too-sharp { fill: #c22f1c; stroke: #fff; stroke-width: 2 }
