polyline, circle, path { fill: none; stroke-linecap: round; stroke-linejoin: round }

.leash { stroke: #ffe9b8; stroke-opacity: 0.5; stroke-width: 2; stroke-dasharray: 2 8 }
.target { stroke: #ffe9b8; stroke-width: 2 }
.route { stroke: #ffe9b8; stroke-opacity: 0.65; stroke-width: 5; stroke-dasharray: 0 14 }
.invitation circle { stroke: #ffb238; stroke-width: 2.5 }
.invitation text { font: 700 22px system-ui, sans-serif; fill: #ffe9b8; text-anchor: middle }
.warning circle { stroke: #ff4a2e; stroke-width: 4 }
.sparks path { stroke: #ffe08a; stroke-width: 3; opacity: 0 }

@media (prefers-reduced-motion: no-preference) {
  .route { animation: march 0.9s linear infinite }
  .invitation circle { animation: ripple 1.5s ease-out infinite }
  .warning circle { animation: ripple 0.4s ease-out infinite }
  .sparks path { animation: fly 0.55s ease-out 2 }
}

@keyframes march {
  to { stroke-dashoffset: -14 }
}

@keyframes ripple {
  to { transform: scale(1.6); opacity: 0.1 }
}

@keyframes fly {
  from { opacity: 1 }
  to { transform: translateX(64px) }
}
