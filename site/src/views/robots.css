path, polyline { stroke-linecap: round; stroke-linejoin: round }

.spine { fill: none; stroke: #161c24; stroke-width: 8 }
.legs { fill: none; stroke: #b9c3cc; stroke-width: 2.6 }
.rack { fill: #7d8894; stroke: #161c24; stroke-width: 1.2 }
.shell { fill: #f1e7cf; stroke: #161c24; stroke-width: 1.5 }
.visor { fill: #161c24 }
.eyes { stroke: #ffe08a; stroke-width: 2.6 }
.clamped .eyes { stroke: #5ff0ff }
.clamped .shell { fill: #cdf3f6 }
text { font: 700 8.5px ui-monospace, monospace; fill: #4d4a42; text-anchor: middle }

.skull { fill: #ffb238; stroke: #161c24; stroke-width: 1.5 }
.eyeball { fill: #fffdf4; stroke: #161c24; stroke-width: 1.5 }
.pupil { fill: #161c24 }
.antenna { fill: none; stroke: #b9c3cc; stroke-width: 1.8 }
.beacon { fill: #ff6a4d }
.clamped .beacon { fill: #5ff0ff }

.clamp path { fill: none; stroke: #d9fdff; stroke-width: 3 }

.pin { stroke: #161c24; stroke-width: 1.4; transition: fill 0.15s }
.glow { transition: opacity 0.15s }
