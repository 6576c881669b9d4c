.shadow { stop-color: hsl(var(--hue) 22% 8%) }
.haze { stop-color: hsl(var(--hue) 24% 21%) }
.day { stop-color: hsl(var(--hue) 75% 76%) }
.pointing { fill: none; stroke: #000; stroke-opacity: 0.11; stroke-width: 1.5 }

.frame, .truss, .hoist, .hook { fill: none; stroke: hsl(var(--hue) 20% 9%); stroke-width: 4 }
.truss { stroke: hsl(var(--hue) 18% 5%); stroke-width: 7; stroke-linejoin: round }
.hoist { stroke-dasharray: 9 3 }
.missing { fill: hsl(var(--hue) 85% 86% / 0.5) }
.blade { fill: hsl(var(--hue) 20% 9%) }
.pier { fill: hsl(var(--hue) 20% 11% / 0.75) }
.ivy { fill: none; stroke: #1f3a2a; stroke-width: 6; stroke-dasharray: 3 7; stroke-linecap: round }

.wreck { fill: hsl(var(--hue) 21% 13%) }
.teeth, .pipe { fill: none; stroke: hsl(var(--hue) 21% 13%); stroke-width: 24 }
.teeth { stroke-width: 18; stroke-dasharray: 13.8 }
.trim { fill: none; stroke: hsl(var(--hue) 22% 18%); stroke-width: 4 }

.rebar { fill: none; stroke: #5a3524; stroke-width: 3; stroke-linecap: round }
.ember { fill: #ffb45e; opacity: 0 }

@media (prefers-reduced-motion: no-preference) {
  .ember { animation: rise 4.8s linear infinite }
}

@keyframes rise {
  from { opacity: 1 }
  to { opacity: 0; transform: translate(14px, -210px) }
}
