.crate, .drum, .tub { stroke: #161c24; stroke-width: 1.5; stroke-linejoin: round }
.crate { fill: #c99a5b }
.drum { fill: #7fb069 }
.tub { fill: #c8452f }
.straps { stroke: #7a5629; stroke-width: 1.5 }
.wheel { fill: #232a33; stroke: #c3ccd4; stroke-width: 2 }
.spokes { stroke: #c3ccd4; stroke-width: 1.4 }
text { font: 700 12px system-ui, sans-serif; fill: #fff4e2; text-anchor: middle }
